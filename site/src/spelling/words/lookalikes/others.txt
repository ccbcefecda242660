accursed aced acing ageing ahs aries barre bated beaked beatles benefitted benefitting bots brians
btu busses caped carets caries carless charlies contingent corps creping crueller crumbless deceased
deportment deportments dna dost dpi dueller eventing fasts finnish fleeting flied focussed focusses
focussing frilling fro funnest handless hast hatted hied honesty hots jealousy liened lightening
lira mali manly matte mets minster modesty mono moped morale mustache mustaches nicker nobbler nobel
northing oaky overflew pally panties parlous pasts polices polo polos poly pooched pooching postmen
pouched pouching pre precis pto quarreled quarreling recentre reedier reediest reeding rehearing
rehears remaking resets ridding rna roma sallows sawn scarped sentience sheaves sighter sightly
singeing sleight smoggier snuggly sparkless sri stormer stringing sweatier testes til torus touche
treaded truest twos whomever wiling wobblies woolen wooly
