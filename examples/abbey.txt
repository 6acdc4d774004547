[note An invented chronicle, to try the plot on.]
[page 1r]
Here begins the book of the deeds of the house of Saint Osyth in the Marsh, which brother Aldous
gathered out of old charters and the memory of honest men, lest those who come after should think
that the walls rose by themselves. I have set down nothing but what I saw, or had from those who
saw it, and where two tales disagreed I have chosen the one less flattering to ourselves. Let
whoever copies it compare his work with care, and pray for the hand that first held the pen.
[page 1v]
And it came to pass in that same year that seven monks went down the river in a borrowed boat,
having with them one bell, two books and a sack of barley. They landed on a bank of gravel among
the reeds, where no one lived except an eel catcher and his daughter. There they built a church of
wattle, so low that the tallest of them sang the office on his knees, and all that first winter
they burned driftwood and ate what the tide left behind.
[page 2r]
The king, hearing of their poverty, gave them the whole island with its fisheries and salt pans,
as far as a man could wade at low water. Abbot Wulfric therefore chose the longest of the brethren
and sent him out at the spring ebb with a bundle of stakes. When the sheriff complained of this,
the king laughed, and confirmed the boundary under his great seal, saying that he wished his own
servants had such legs. The charter lies in the oak chest to this day.
[page 2v]
And it came to pass in that same year that a star with a long tail stood over the sea for forty
nights. Some said it foretold war, and others a dear harvest, but nothing followed except that the
cellarer, walking backward to look at it, fell into the fish pond. Afterward they began to dig the
long dike, every tenant owing three days of labour between hay time and harvest, and so they won
from the water two hundred acres of good pasture for their sheep.
[page 3r]
Wulfric died on the morrow of Candlemas, and the chapter could not agree upon his successor. The
elder monks wanted the prior, because he was deaf, and the younger wanted the sacristan, because he
was idle. For eleven weeks they dined at separate tables. At last the bishop came with thirty
horses, and declared that he would remain at their expense until they were of one mind, whereupon
they elected Godric the kitchener before the second supper had been served.
[page 3v]
This Godric pulled down the old church and sent for masons from beyond the sea. The stone was
brought in barges, and paid for with four thousand eels yearly. He raised the choir and the
crossing, and would have vaulted the nave also, if the ground had been willing to bear it. But the
north pier sank a hand's breadth in a single night, so the master mason fled, leaving his tools,
and the roof was finished in timber by a shipwright of our own town.
[page 4r]
And it came to pass in that same year that the men of the harbour refused to grind their corn at
the abbey mill, and kept hand mills hidden beneath their beds. The abbot sent his bailiff from
house to house, who carried off eighty stones and paved the parlour with them, so that every
townsman who came to beg a favour must walk upon his own. This was thought a fine jest in the
cloister, but it was remembered against us for three generations.
[page 4v]
On the night of Saint Martin the wind went round to the north, and the sea broke through the dike
in nine places. The brethren climbed into the bell loft with the relics and a cheese. At daybreak
they saw neither field nor hedge, but only grey water, and haystacks sailing inland with hens upon
them. Six hundred ewes were drowned, together with the shepherd, who would not leave them. For five
summers afterward the land bore nothing but samphire and thistles.
[page 5r]
Then the abbot sold the silver candlesticks and the cope that the queen had embroidered, and bought
rye wherever it could be had. Every morning bread was given at the gate to all who came, and no one
was asked what parish he belonged to. The almoner kept count by dropping beans into a jar, and by
Easter he had filled it twice. Yet the granary was never found quite empty, which some call a
miracle, though I have seen the accounts and know what was borrowed.
[page 5v]
And it came to pass in that same year that a whale was cast up below the salt pans, sixty feet from
the snout to the tail. The abbey claimed it as wreck, the earl as lord of the shore, and the crown
as a royal fish. While the lawyers disputed, the weather turned warm. Before judgment could be
given each party had most generously yielded its right to the other two, and in the end the
novices were sent to bury it, with cloths tied over their faces.
[page 6r]
In the time of abbot Hugh there lived among us a painter called Simon, who made the great psalter
that is chained in the choir. He ground his own colours and would let no one watch him. In the
margins he put hares hunting men, and snails in armour, and an ape saying mass, whose face was so
like the archdeacon's that the book had to be mislaid at every visitation. He went blind at fifty,
and thereafter kept the bees, knowing each hive by its voice.
[page 6v]
A fire began in the bakehouse through the carelessness of a boy, and within an hour had taken the
dormitory, the guest hall and half the cloister. The lead ran from the gutters like rain. Brother
Matthew went three times into the library and threw the volumes from a window into the snow, and
the fourth time he did not come out. We have ninety books that we owe to him, and his name is read
in chapter before those of kings and founders.
[page 7r]
And it came to pass in that same year that the pestilence arrived in a ship laden with wine. Of
thirty monks there remained eight, and of the lay brothers only the porter. The corn stood uncut,
and cattle wandered through the streets with none to drive them home. We buried townsmen and
brethren in one trench, and after that there was no more talk of mills, for those who were left had
need of each other, and were too few to quarrel.
[page 7v]
Now the river has shifted its bed, and the ships go elsewhere, and grass grows upon the quay. We
are twelve, with two novices, and the roof lets in water above the place where I sit. Nevertheless
the bell that came in the boat is rung every day at the proper hours. Here I make an end, because
the light is failing and the ink is thick with cold. I leave some leaves blank, in the hope that
another may have better things to write on them.
