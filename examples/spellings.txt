# Each line lists spellings that count as the same word.
and, &
the, þe
that, þat
their, theyr
them, hem
king, kyng
year, yere
great, grete
church, chirche
monks, monkes
with, wyth
was, wes
