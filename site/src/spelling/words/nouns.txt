ability absence accent accident accommodation accordion achievement acid acquaintance acre action
activity actor adult advantage adventure advertisement affair affection afternoon agency agent
agreement airport aisle album alley allotment allowance almond alphabet altar ambition ancestor
anchovy angel angle animal ankle anniversary ant anxiety apartment ape apology appearance appetite
apple application appointment apricot apron arch archipelago area argument armchair army
arrangement arrival arrow art artichoke article artist ash aspect assistant athlete atlas atom
attic attitude audience aunt author authority autumn avenue baby bachelor badge badger bagpipe
baker bakery balcony ball ballad ballet balloon ballot ballroom banana band bandstand banister
banner banquet barber barge barn barnacle barometer baron barrel basin basket bassoon bath bathroom
battery bay beach bead beak bean beard beast beauty bed bedroom bee beer beet beetle beggar
beginning behavior behaviour belief bell belly belt bench berry bicycle bike bill bin bird birth
birthday biscuit bishop bit blade blanket blister blizzard blossom boar boat body boiler bond bone
bonnet boot border boss bottle bottom boulder boundary bowl boy brain brake branch breath breeze
brick bride bridge brigade brigadier broth brother bucket bud budget bug building bull bullet bun
bunch bundle bungalow burglar bus bush business butcher butler butterfly cab cabbage cabin cabinet
cable cafe cage cake calendar camel camera canal canary candle candy cannon canoe canon canyon cape
capital captain car caravan card cardigan career carnival carp carpenter carpet carriage carrot
cart carton cartoon case cashier casserole castle cat category caterpillar cathedral cauliflower
cave ceiling cell cellar cello cemetery cent center centre century ceremony certificate chain chair
champion chance channel chap chapel chapter character cheek cheese chef chemist cherry chest
chestnut chick chicken chief chimney chin chocolate choice choir chord chore chorus church chutney
cinema circus citizen city clam clarinet class clerk client cliff climate clock closet cloth cloud
clown club clue coach coal coast coat cobbler cod code coffee coin collar colleague collection
college colonel column coma comet comma commission committee community companion company comparison
competition complaint complement compliment computer concert conclusion condition conductor cone
conference connection conscience consequence constable continent conversation cookie cord core cork
corner correction cottage couch council counter country county couple course court cousin cove cow
crab cracker craft crane crate crater creature creek crew cricket crime crow crown crumb crumpet
crust cub cube cucumber culture cup cupboard curate current curry curtain curve cushion custom
customer dad daisy dame danger date daughter dawn day death debt decade decision deck deckchair
decoration deed definition degree delivery den dentist department depth description desk dessert
detail development device devil diamond diary dictionary diet difference difficulty diner dinner
direction director disappointment disaster discovery discussion disease dish distance district
ditch doctor document dog doll dollar dolphin dome donkey door doorbell dose dot dove dozen draft
dragon drama draught drawer drawing driver duchess duck duke dumpling dune duty eagle ear earth
eddy edge edition editor eel effect effort egg elbow election element elephant email emergency
emotion emperor employee enemy energy engagement engine engineer entrance entry envelope
environment errand error essay estate evening event exam example exception excursion exhibition
expedition expense experiment expert explanation expression eye eyebrow fact factor factory failure
fairy family fan fare farmer fashion fate father fault favorite favourite feast feather feature fee
feeling fellow fence ferret ferry festival fever fiddle field fiend fig finger fireplace firework
fishmonger fjord flag flame flannel flavor flavour flea fleet flight flock floor flower flute foal
folk food fool football forehead foreigner forest fork fort fortnight fortune fountain fox frame
friday friend friendship fritter frog front frontier fruit function fund funeral funnel fur future
gale gallery gallon game gap garage garden gardener gas gate generation ghost giant gift giraffe
girl glacier glass glove goal goat god gooseberry government governor gown grade grain grandfather
grandma grandmother grandpa granny grape grave grocer ground group grove guest guitar gulf gull gun
gutter guy habit hair hall ham hammock hamper handful handkerchief harbor harbour hare harp hat
headache heart hearth heath heaven hedge hedgehog heel height hell helmet hen herb herd heron
herring hiccup hill hip history hobby hole holiday home hood horizon horn horse hose hospital host
hotel hour house human hundred husband hut hymn idea image imagination impression inch incident
income industry injury ink inn insect inspector instance instruction instrument intention interview
invention invitation island isle issue item jacket jar jaw jelly jersey jetty jewel job journal
journey jug juggler juice jumper jungle keeper kennel kettle key keyboard kid king kingdom kipper
kit kitchen kite kitten knee knight knuckle lad ladder ladle lady lagoon lake lamb lamp landlady
landlord landscape lane language lantern laptop law lawn lawyer layer leader league lecture ledge
leek leg legend lemon length lentil lesson letter lettuce level lever liar librarian library
licence license lid lieutenant lifeboat lighthouse lily limb lime lion lip liver lobby lobster
locale location lodger lodging log lord lorry loss lot lover lunch lung machine magazine magician
magpie maid mallet mammal manager manner manor mantelpiece marble marriage marrow marsh mask mass
mast master mat mate material mattress mayor meadow meal meaning meat medal medicine meeting melon
member memory menu mermaid message metal meter method metre mile mill miller million minister
minute miracle mirror mission mistake mitten model mole mom moment monday monk monkey monster month
monument mood moon moor morning moth mother motion motor mountain moustache mouth movement movie
muffin mug mule mum muscle museum mushroom musician mussel mystery napkin nation nature neck
necklace needle neighbor neighbour nephew nerve nest net nettle network newspaper niece night noise
noodle nose notebook notion noun novel nuisance number nun nut oak oar oat occasion occurrence
ocean octopus office officer oil olive omelette onion opera operation opinion opportunity option
orange orchard orchestra organ organist otter outing oven overcoat owl owner oyster package packet
pad page pail pain painter painting pair pal palace palm pan pancake pane panel pantry paper parade
paragraph parcel parent parish parliament parlour parrot parsnip parson partner party passage
passenger passion pastry patch path pattern pavilion paw payment pea peach peak pear pearl pebble
pedal pelican pen pencil penguin peninsula penny pepper performance period person pet petal
pheasant philosopher photo photograph phrase piano picnic picture pie piece pier pig pigeon pill
pillar pillow pilot pine pint pipe pirate pit pizza plane planet plank plate platform player
pleasure plum plumber pocket poem poet pointer pole policy pond pony poodle pool poppy population
porch port porter portion portrait position possession possibility postcard poster postmistress
postscript pot pound powder power prayer president pressure price priest prince princess principle
prison privilege prize problem procession product profession professor program programme project
property proposal pub pudding puddle pumpkin pupil puppet puppy purpose purse quality quantity
quarter quay queen quest queue quilt rabbit radio radish raffle raft rag rail railway rainbow range
raspberry rat rate ray reader receipt recipe reef referee reference regatta region rehearsal
relation relationship relative religion reputation resident resource response responsibility
restaurant rhyme rhythm rib ribbon riddle rider ridge rifle rim rite ritual rival river road robber
robe robin robot rocket rod role roof room root rope rose route routine rug ruler rumor rumour
runner sack saddle sailor saint salad salary sale sample sand sandal sandwich sardine saturday
sauce saucepan saucer sausage scale scandal scar scene scent schedule scheme school science
scientist scone scrap screen sea seagull season seat second secret secretary section seed sentence
sergeant sermon servant service session shadow shawl sheet shell shepherd sheriff shield shilling
shirt shoal shoe shore shoulder shovel shower shrimp side sieve signal signature singer sir sister
site situation size skeleton skill skin skipper skirt sky sleeve sleigh slipper slope snack snail
snake society sock sofa soil soldier sole solicitor solution son song soul soup source souvenir
space spade spaniel sparrow speaker speech spelling sphere spice spider spine spirit sponge spoon
spoonful sport sprout square squirrel stable stage stair staircase stake stall standard star
statement station statue status steak steamer steeple stem stocking stone stool storm story stove
stranger strap straw strawberry stream street strength string stripe structure student style
subject submarine success sugar suggestion suitcase suite sum summer summit sun sunday sunset super
supper surface surgeon swan sweater sword symbol system table tablecloth tail tailor tale talent
tank tape target tart task tax taxi tea teacher team teapot teaspoon technology telegram telephone
telescope television temper temperature temple tenant tent term terrace terrier territory text
theater theatre theme theory thimble thing thistle thought thousand thread threat threshold throat
throne thumb thursday ticket tide tiger tile timetable tin title toad toe toffee toilet ton tone
tongue tool top topic torch tortoise tourist tournament towel tower town toy tractor tradition tram
tray treasure tree trial triangle tribe trifle trolley trombone trophy truck trumpet trunk truth
tub tuba tube tuesday tulip tune tunnel turkey turnip turtle twig twin typo tyre umbrella uncle
uniform union unit universe university user vacation vacuum valley van variety vase vegetable
vehicle veil vein verb verse version vessel vest vet vicar victim victory video villa village
villain vine violin vision visitor voice volume vowel voyage wage wagon waist waistcoat waiter
waitress wall wallet walnut walrus war ward wardrobe wasp way weakness weapon weasel web wedding
wednesday weed week weekend weight whale wheel wheelbarrow whelk whirlpool whisker widow wig willow
windmill window wine wing winner winter wire wit witch witness wizard wood word worker world worm
wrist writer yacht yard year youth zone zoo
