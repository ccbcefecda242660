accursed ageing aries barre bated beaked beatles benefitted benefitting bots brians busses caped
caries carless charlies contingent corps crueller crumbless deceased deportment dost dueller
eventing fasts finnish fleeting flied focussed focusses focussing frilling handless hast hatted
honesty hots jealousy lightening lira mali manly matte minster modesty mono moped morale mustache
mustaches nobel oaky overflew pally panties parlous pasts polo poly postmen precis quarreled
quarreling recentre reedier reediest rehearing rehears remaking resets ridding roma sawn sentience
sheaves singeing sleight smoggier snuggly sparkless stomachs stringing sweatier torus touche treaded
truest twos whomever woolen wooly
