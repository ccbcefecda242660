ace acer addressee apse assembly bard barre bass battler beacon beaker bedside beech belle beta
biter blonde boarder booth bowel bra brae bran breadth brisket broiler brunch brunt carb carer
carter caste chiller clan cleanser clod coke cola collage confidant consul contingent cop coper
coroner cot courser covert cpu crackler crafter creamer crepe currant cutter dairy darer decanter
deriver discord dragoon drawler emoticon enquiry entree era escapee eta expanse facet fast fat feat
fed finale finalist fist fitter flinger formalist forte framer franc freight galleon gaol gnu gpa
grad grater greeter grille hart hatchling haven hearse hoe hugger invitee laddie lair latte laugher
licensee lien lira local loin loser manger mater matte meeter meta mien miler minster minuet mod
mono mousse mustache noose parity parlor past pasty patter pda peasant peony pest plea plume pooch
potion pouch pounder prat prefect preset prof pta puree purrer realist reed reefer ref retiree ricer
ridder ripper roe rudder rut satin scarp schema seater sett shard shearer shire shot signer skimmer
slat sleeper slimmer slinger sliver snuffer soother squire stag stat stature statute stealer sticker
stinger storey strangler streamer studio stuffer sty swimmer swinger tarp teen tempter tenet thicket
toady tonne toon tort treasury tripe vat waggon waker wielder wile woolen
