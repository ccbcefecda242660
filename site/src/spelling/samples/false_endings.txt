addresseed admited admiting aer againest ahses altared altaring amongest appling arest arieses
ariesing arosing assemblied assemblying awared awaring awoking barding bassed bassing batteried
batterying battlered battlering beasting becames beed beeing beering beeting beetless beggers
beginer begining belowed betaing bettying bewaring biterer biterest bitting bleds blowning boared
boaring boother braing branning breadthed breadthing breds brothered brothering burnting cabless
caping carful carred carveful carveless castless catted catting ceciling chaosing chattied chattying
cheaps chilier chiliest chillied chilliing chillying chored choses chosing cleansest coarses cometed
cometing commited commiting committeed competer competers complainted complainting compliants
conducter conducters consuled consuling controled controling cookying couldest countied countying
coursest creamest creater creaters creeked creeking cuting deading dealting deared dearing debting
deerest deliveried deliverying desserted desserting directer directers dirtest discorded discording
discoveried discoverying doeses dpis drawning dreamted dreamting dustying echos editers edithing
employeed enquiried enquirying ensuer entired entires entiring entreed escapeed etaing eventings
experted experting farthers fastsest feebling fiending fightful finnished finnishes finnishing
fleaing flighting flowning foggest fonding fooding forgaves forgaving forgeting forgots forrest
fourther frighting froest froms gateful governer governers graping growning haed hamless handying
hastest hatting hearder heardest hearsing heathing heavest hering heros hidding hieding hieds hier
hopful hopless huged huging humanes iner injuried injurying insected insecting inspecter inspecters
inviteed jackest knowning labelsed ladless laked laking laned laning lattest leapting learnted
learnting leasted leasting leasts leeking liening lits loining lossing louding luciest luckest mader
madest malied maliing malis maried maries marshing marying matered materer materest matering matts
meantest meanting meating messying metter miened miening mighter mightest moddest mostest mrest mses
muddest nices nickest nobblest nobeler nobelest nosies notted notting occured occuring ofer omited
operaed operaing organisted organisting overflewed overflewing overflews overhearding paceful
painest paintful palacing paller pallest paniced parised parters pastaing pastying peaced peacing
pealer pealest pearing permited pers pickless piering planeted planeting pleaed plumest pointied
pointying poliest pooring poppying potatos poundered poundering powderful pratting prefered pres
preseted preseting princeless producted producting propper ptos pured pureer pureest pures puring
quiter quitest quiting rangs realisted realisting refered refering reffer regreted retireed ricest
riped riping rober roed roled roling romaed romaing romas rustest sailers saled saling sallowed
sallowing saltying samming sandest satined satining satted satting sawns scarcing scarying scourest
sentiences shearest sher shinying showning sicking siftest sightest sincer sirring skimmered
skimmering sleepying sleighter sleightest slidding slids slied slimmered slimmering slippied
slippying smugged smugging snailing snuffered snuffering soer solding solider soliding soons
sparsing speds spilts spining sris stairing startless statted statting statuing steamied steamying
stickying stomaches stormest stormies storying stranges stucking studioed stuffered stuffering
submited sweatiers swimmered swimmering swored tankful tastying terrificed theer thees thems
thicking thier thougher thoughest thoughs threated threating throwning tickless timmed toastied
toastying toer tomatos transfered travelsed travelser travelsing trickless triped triping truested
truesting truests twoed twoer twoing twossing tyring uper upest userless visiter visiters waistful
waitered waitering waltered waltering weaking wealther wering whilest whiskied whiskier whiskying
windying winer withdrewing withdrews wobblied wobblying wores worest wounders wries wristful
wristing
