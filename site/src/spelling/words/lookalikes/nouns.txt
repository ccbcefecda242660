ace addressee apse assembly bard barre bass battler beacon beaker bedside beech belle beta biter
blonde boarder booth bowel bra brae bran breadth brisket broiler brunch brunt carb carer carter
caste chiller clan cleanser clod coke cola collage confidant consul contingent cop coper coroner cot
courser covert crafter creamer crepe currant cutter dairy darer decanter discord dragoon emoticon
enquiry entree era escapee expanse facet fast fat feat fed finale finalist fist fitter flinger
formalist forte framer franc freight galleon gaol gnu grad grater greeter grille hart hatchling
haven hearse hoe hugger invitee laddie lair latte laugher licensee lien lira local loin loser manger
matte meeter mien miler minster minuet mod mono mousse mustache noose parity parlor past pasty
patter peasant peony pest plea plume pooch potion pouch pounder prat prefect preset prof puree
purrer realist reed reefer ref retiree ricer ripper roe rudder rut satin scarp schema seater shard
shearer shire shot signer skimmer slat sleeper slimmer slinger sliver snuffer soother squire stag
stat stature statute stealer sticker stinger storey strangler streamer studio stuffer sty swimmer
swinger tarp teen tempter tenet thicket toady tonne tort treasury tripe vat waggon waker wielder
wile woolen
