a able aboard about above abroad absent according across admit admits admitted admitting advice
afar afloat afraid africa after afterward afterwards again against agatha ago ah ahead air alas
albert alice alike alive all almost alone along alongside aloud already alright also although
altogether always am america american amid among amongst an and anger ann anna anne another any
anybody anyhow anymore anyone anything anyway anywhere apart applause april archie are arithmetic
arose around arthur as ashamed ashore asia aside asleep asparagus assistance at ate attention
august australia available average aware away awesome awhile awoke backward backwards bacon baggage
barbara barely barley basil bass be beaten beatrice became because beef been before beforehand
began begin beginner begins begun behalf behind being beloved below ben beneath bent bernard bertie
beside besides best better betty between beware beyond billiards billy bitten bitterer bitterest
bizarre bled blew blood blown born both bought bound brass bread bred britain british broccoli
broke broken bronze brought built burnt but by bye calf calves came can canada cancel canceled
cancelled cannot cans canvas cardboard carl cash cattle caught cecil celery chalk chaos charles
charlie charlotte chess chiefly childhood children chili chilli china chinese chose chosen chris
christmas cider cinnamon claire clara clay cleverer cleverest clothes clothing clung cocoa commit
commits committed committing commoner commonest confidence confusion control controlled controlling
controls copper corn cotton could courage cream crept crockery croquet curiosity custard cutlery
daily dan daniel darkness darling data david daylight dealt december deer dennis despair despite
did dignity dirt discipline do does doing dolly done dorothy dough down downhill downstairs drank
drawn dreamed dreamt drew driven drove drunk due dug duly during dying each earlier earliest early
east easter eastern eaten echo echoed echoes edith edmund education edward eight eighteen eighth
eighty either elder elderly eldest eleanor electricity eleven eleventh elizabeth ellen else
elsewhere embarrassment emily emma endless england english enough enthusiasm equipment equipped
ernest etc ethel europe european eve ever every everybody everyday everyone everything everywhere
evidence except excitement existence extra faith fallen fame far farewell farther fast faster
fastest february fed feet fell felt female few fewer fifteen fifth fifty first fisherman fishermen
five fled flesh flew florence flour flown flu flung fog for forbade forbid forbidden forbids fore
foreign forever forgave forget forgets forgetting forgiven forgot forgotten forth forty forward
forwards fought four fourteen fourth france fred freddie freedom french friendly fright from froze
frozen fuel full fully fun furniture further furthermore garlic gave geese gentleman gentlemen
geography george gerald german germany gertrude ginger given glory go goes going gold golden golf
gone gonna good goodbye goodness goodnight goods goose got gotten grammar grass gratitude gravel
gravity gravy grew grief grown growth ha had haddock hail half halfway halves hannah happiness
harold harriet harry has haste hattie have having hay he health heard held helen hello hence
henrietta henry her herbert here hero heroes hers herself hey hi hid hidden him himself his
hollower hollowest holly holy homesick homework honey horace horror how however humor humour hung
hunger i ice if ill illness importance in indeed independence india indoors information inland
inner inside instead intelligence into ireland irish is isabel it italian italy its itself ivy jack
james jane january japan jazz jenny jess jill jim joe john joint jointly jolly joy julia july june
junior just justice kate kept kindness knelt knew knife knives knowledge known label labeled
labelled labels labor labour laid lain latter laughter laundry laura leaf leapt learnt least
leather led left leisure lent leonard less lest liberty life lightning likely likewise linen lionel
liquid lit little lively loaf loaves london lonely lost louise lovelier loveliest lovely luck lucy
luggage lying mabel macaroni mackerel madam made magic main mainly major male man many margaret
maria marie marmalade martha mary matilda matt matthew maturer maturest maud may maybe me meant
meantime meanwhile media medieval medium men mercy met mexico mice michael middle midnight might
mike mildred millicent miniature minor minus mischief mislaid misspelt mist mistaken misunderstood
molly money monthly moonlight more moreover moss most mostly mouse mr mrs ms much mud muriel music
must mustard mutton my myself naked nancy narrower narrowest native navy nearby neither nellie
never nevertheless neville news next nick nigel nine nineteen ninety ninth no nobody none nonsense
noon nor north northern not nothing november now nowadays nowhere nutmeg occur occurred occurring
occurs october of off often oh ok okay old older oldest oliver omit omitted on once one ones
oneself only onto opposite or oscar other others otherwise ought our ours ourselves out outdoors
outer outside over overall overboard overhead overheard overnight oxen paid panic panicked parallel
paris parmesan parsley past pasta patience paul peace pence penelope people per percent percy
perhaps permission permit permitted peter phil philip phillip plastic plenty plus poetry police
policeman politer politest polly pork porridge postman potato potatoes pottery poverty prefer
preferred prefers presence priceless pride prior progress proof public publicly purple pyjamas
quarrel quarrelled quarrelling quarrels quit quite quiz rachel ran rang rather reality rebel refer
referred referring refers regardless reggie regret regrets regretted relevant relief remoter
remotest research rhubarb rice richard rid ridden risen robert rode roger rome rubber rubbish rum
rung rupert russia rust safety said sake sally salmon sam same sang sank sara sarah sat saw scarf
scarves scenery scissors scotland scott seaside seaweed securer securest security seen seldom self
senior sent september series seven seventeen seventh seventy several severer severest shaken shall
shame she sheep shelf shelves sherry shone shook shot should shown shrank shrunk sideways sight
silence silk silly silver simon since single six sixteen sixth sixty slept slid slippery small
smaller smallest smelt so soap sold some somebody someday somehow someone something sometime
sometimes somewhat somewhere soon sooner sophie sorrow sorry sought south southern spaghetti spain
spanish spat species spectacles sped spelt spent spilt spinach spite spoke spoken sprang spun staff
stanley steel stella stephen steve still stole stolen stomach stomachs stood struck stuck stung
stupider stupidest submit submitted such sung sunk sunlight sunshine susan swam swept swollen swore
sworn swum swung sympathy syrup taken tall taller tallest taught teeth ten tenderer tenderest
tennis tenth than that the thee their theirs them themselves then there therefore these they thief
thieves third thirteen thirty this thomas those thou though three threw through throughout thrown
thus thy thyme till tim to tobacco today together told tom tomato tomatoes tommy tomorrow tonight
too took tooth tore torn toward towards traffic transfer transferred travel traveled traveler
traveling travelled traveller travelling travels treacle trod trousers trout true truly twelfth
twelve twentieth twenty twice two tying ugly unable unaware under underground underneath understood
underwater undo undone unknown unless unlike unlikely until unto unwell up uphill upon upper
upright upset upside upstairs upward upwards us vaguer vaguest vanilla velvet versus very via
vinegar volcano wales wallpaper walter wanna warmth was wax we wealth weather weekly well went wept
were west western what whatever wheat when whenever where whereas wherever whether which whichever
while whilst whiskey whisky who whoever whole wholly whom whose why wickeder wickedest wife
wilderness wilfred will william willing winifred wisdom with withdrew within without wives wobbly
woke woken wolf wolves woman women won wooden wool woollen woolly wore worn worse worst worth
worthy would wove wow written wrote ye yeah yellow yes yesterday yet yodelling you your yours
yourself yourselves zero
