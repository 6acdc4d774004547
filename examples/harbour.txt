[note An invented copy of abbey.txt, which leaves out a page that offended the town.]
[page 1]
Here begins þe book of þe deeds of þe house of Saint Osyth in þe Marsh, which brother Aldous
gathered out of ancient charters & þe memory of true men, lest those who come after should think
that the walls rose by themselves. I have set down nothing but what I saw, or had from those who
saw it, & where two tales disagreed I have chosen þe one less flattering to ourselves. Let whoever
copies it compare his work wyth care, & pray for þe hand þat first held þe pen. And it came to
pass in that same year that
[page 2]
seven monks went down þe river in a borrowed boat, having wyth hem one bell, two books & a sack of
barley. They landed on a bank of gravel among the reeds, where no one lived except an eel catcher
and his daughter. There they made a chirche of wattle, so low þat þe tallest of hem sang þe office
on his knees, & all þat first winter they burned driftwood and ate what the tide left behind. The
king, hearing of theyr poverty, gave hem the island wyth its fisheries and salt pans, as far as a
man could wade at
[page 3]
low water. Abbot Wulfric therefore took the longest of þe brethren & sent him out at þe spring ebb
wyth a bundle of stakes. When þe sheriff complained of this, þe king laughed, & confirmed þe
boundary under his grete seal, saying þat he wished his own servants had such legs. The charter
lies in þe oak chest to this day. And it came to pass in þat same yere that a whale wes cast up
below þe salt pans, sixty feet from þe snout to þe tail. The abbey claimed it as wreck, þe earl as
lord of þe shore, &
[page 4]
þe crown as a royal fish. While þe lawyers disputed, the weather turned warm. Before judgment
could be given each party had generously yielded its right to þe other two, & in þe end þe novices
were sent to bury it, wyth cloths tied over theyr faces. And it came to pass in þat same yere þat
a star wyth a long tail stood over þe sea for forty nights. Some said it foretold war, and others
a dear harvest, but nothing followed except that þe cellarer, walking backward to look at it, fell
into the fish pond. Afterward they started to
[page 5]
dig þe long dike, every tenant owing three days of labour between hay time & harvest, and so they
won from þe water two hundred acres of rich pasture for theyr sheep. Wulfric died on the morrow of
Candlemas, & the chapter could not agree upon his successor. The elder monkes desired þe prior,
because he wes deaf, & þe younger desired the sacristan, because he wes idle. For eleven weeks
they dined at separate tables. At last þe bishop came wyth thirty horses, & declared þat he would
remain at theyr expense until they were of one mind, whereupon they elected
[page 6]
Godric þe kitchener before þe second supper had been served. This Godric pulled down the ancient
chirche & sent for masons from beyond þe sea. The stone wes carried in barges, & paid for wyth
four thousand eels yearly. He raised þe choir & þe crossing, & would have vaulted the nave also,
if þe ground had been willing to bear it. But þe north pier sank a hand's breadth in a single
night, so þe master mason fled, leaving his tools, & the roof wes finished in timber by a
shipwright of our own town. On þe night of Saint Martin
[page 7]
þe wind went round to þe north, & þe sea broke through the dike in nine places. The brethren went
up into the bell loft wyth þe relics & a cheese. At daybreak they saw neither field nor hedge, but
only grey water, & haystacks sailing inland wyth hens upon them. Six hundred ewes were drowned,
together wyth the shepherd, who would not leave them. For five summers afterward þe land bore
nothing but samphire & thistles. Then the abbot sold þe silver candlesticks and þe cope that þe
queen had [illegible 48] filled it twice. Yet þe granary wes never found empty,
[page 8]
which some call a miracle, though I have seen þe accounts & know what wes borrowed. In the time of
abbot Hugh there lived among us a painter named Simon, who made the great psalter þat is chained
in þe choir. He ground his own colours & would let no one watch him. In þe margins he put hares
hunting men, and snails in armour, & in þe choir. He ground his own colours & would let no one
watch him. In þe margins he put hares hunting men, and snails in armour, and an ape saying mass,
whose face wes so
[page 9]
like the archdeacon's that þe book had to be mislaid at every visitation. He went blind at fifty,
& thereafter kept the bees, knowing each hive by its voice. A fire started in þe bakehouse through
the carelessness of a boy, & within an hour had taken þe dormitory, þe guest hall & half þe
cloister. The lead ran from þe gutters like rain. Brother Matthew went three times into the
library & threw þe volumes from a window into the snow, & the fourth time he did not come out. We
have ninety books þat we owe to him, and his
[page 10]
name is read in chapter before those of kings & founders. God grant him rest. My grandfather
helped to carry water that night, & often showed me the scar on his wrist where a drop of þe metal
had struck him. And it came to pass in þat same yere that þe pestilence arrived in a ship laden
wyth wine. Of thirty monkes there were left eight, & of þe lay brothers only þe porter. The corn
stood uncut, & cattle wandered through the streets wyth none to drive hem home. We buried townsmen
& brethren in one trench, & after þat
[page 11]
there wes no more talk of mills, for those who were left had need of each other, and were too few
to quarrel. Now the river has shifted its bed, & þe ships go elsewhere, & grass grows upon þe
quay. We are twelve, wyth two novices, & þe roof lets in water above the place where I sit.
Nevertheless þe bell þat came in þe boat is rung every day at the proper hours. Here I make an
end, because þe light is going & the ink is thick wyth cold. I leave some leaves blank, in þe hope
that another
[page 12]
may have better things to write on them.
