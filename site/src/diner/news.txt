# opening
Dearest Mother, I cannot come home until {time}.
Dear Mother, forgive my silence. {Person} has {done}.
My dearest Mother, I believe I promised you a little letter.

# sentence
{Person} has {adverb} {done}.
{Person} has {done}, and seems {mood}.
{When} {person} {verb} {thing} {where}.
{When} {animal} {verb} {thing}.
{Animal} {verb} {thing}, then {fled}.
{Person} believes {animal} {verb} {thing}.
{Person} remains {mood} about {trouble}.
Naturally {person} blames {animal}.
Unfortunately {thing} {broke} {where}.
{Thing} {broke} during {event}.
Everybody agrees {event} was {adverb} {quality}.
{Event} is postponed until {time}.
Please send {supplies}, {supplies} and {supplies}.
Your {quality} parcel arrived, containing {supplies}.
I received {supplies} from {person}.
Kindly tell {relative} I am {mood}.
Please never mention {trouble} to {relative}.
Does {relative} still remember {trouble}?
The weather continues {weather}, with {weather} spells.
Tomorrow promises to be {adverb} {weather}.
My friend {name} is teaching me {skill}.
I have {adverb} abandoned {skill} for {skill}.
{Name} proposed to {person} {where}.
{Name} and {name} quarrelled over {thing} until {person} {fled}.
We discovered {animal} {where}, looking {mood}.
I shall explain {trouble} properly after {event}.
Dinner was {dish} followed by {dish}.
{Person} recommends {dish} for my {ailment}.
My {ailment} is {adverb} better since {event}.
Believe me, neither {name} nor I {verb} {thing}.
{Aside}

# aside
The waiter keeps offering to remove my bowl.
Something in this soup appears to disagree with me.
My spelling, you will notice, is wonderfully improved.
I really will finish this letter presently.
There seems to be rather more geography in my supper.
Postscript, another little piece of news.
I ordered the soup without parsley.

# person
the vicar | my landlady | the colonel | the postmistress | the chief constable | the doctor's niece
our foreign lodger | the professor | the village butcher | the lighthouse keeper | my neighbour
the lieutenant | the miller's daughter | the bank manager | the parish priest | the brigadier
the elderly cashier | the piano teacher | the committee secretary | the ticket inspector

# relative
Father | Aunt Millicent | Uncle Herbert | Grandmother | little Nellie | Cousin Wilfred | my niece
Aunt Henrietta | Uncle Reggie | my sister | Grandfather | dear Hattie

# name
Neville | Bertie | Muriel | Gerald | Penelope | Harriet | Rupert | Mabel | Lionel | Winifred | Albert

# animal
a fierce little terrier | the colonel's parrot | a mischievous ferret | an enormous pelican
the neighbour's spaniel | a weird yellow beetle | a stray donkey | a bewildered hedgehog
the village otter | an elderly tortoise | a friendly lobster | eighteen squirrels | a sullen pigeon

# thing
my yellow umbrella | the silver kettle | a priceless cello | the village wheelbarrow
my second handkerchief | the committee minutes | a barrel of pickled herring | the bishop's bicycle
my woollen mittens | the wedding trifle | a stuffed walrus | the marble mantelpiece
eight raffle tickets | the prize cauliflower | a borrowed accordion | the railway timetable
my flannel trousers | a beautiful sleigh | the kitchen ceiling | a little brass telescope

# verb
swallowed | borrowed | seized | buried | demolished | retrieved | polished | nibbled | flattened
confiscated | weighed | painted | toppled | smuggled | inspected | embroidered | pickled | followed

# done
swallowed a thimble | married a travelling juggler | inherited eighty rabbits | resigned again
fallen through the ceiling | received a medal | taken up yodelling | purchased a submarine
written a dreadful novel | mislaid the village lifeboat | joined the foreign service
challenged {name} to billiards | {verb} {thing} | adopted {animal} | apologised to {animal}

# broke
exploded | collapsed | disappeared | floated away | toppled over | started whistling | dissolved

# fled
waddled away | galloped towards the station | fainted briefly | hurried across the field
retired upstairs | boarded the evening ferry | demanded a receipt | shrieked and vanished

# where
behind the pavilion | under the pier | beside the cemetery | in the barley field | outside the hotel
in the coal cellar | halfway up the steeple | between the allotments | inside the ballroom

# when
yesterday | last Wednesday | before breakfast | after supper | shortly after eleven | meanwhile
on Saturday morning | during {event} | apparently | eventually | quite suddenly | this afternoon

# time
April | September | tomorrow | the eighth of November | further notice | the gooseberries ripen
{person} apologises | the ceiling dries | Christmas

# event
the annual regatta | the harvest festival | choir rehearsal | the village raffle | the funeral
the marrow competition | the committee meeting | the wedding breakfast | the lantern lecture

# trouble
the trifle incident | my little difficulty | the business with {animal} | the missing spoons
the unfortunate balloon | my brief engagement | the ceiling | the terrible pudding | the jewel thief

# adverb
really | finally | definitely | absolutely | completely | terribly | awfully | entirely | utterly
thoroughly | officially | positively | practically | apparently | surprisingly

# quality
wonderful | dreadful | delightful | marvellous | peculiar | appalling | excellent | magnificent

# mood
perfectly cheerful | terribly embarrassed | relieved | rather doubtful | desperately worried
quietly miserable | bitterly disappointed | very grateful | fiercely indignant | baffled | hopeful

# weather
chilly | drizzling | beautiful | miserable | foggy | bitter | glorious | horrible | pleasant | dull

# supplies
woollen slippers | eleven shillings | gooseberry jelly | another pillow | butter biscuits
marmalade | clean collars | treacle toffee | a better dictionary | eight buttons | a sieve
several handkerchiefs | a smaller ladder | pickled walnuts | a little pepper | writing paper

# skill
arithmetic | the bassoon | ballet | knitting | Italian | juggling | billiards | medieval history
wrestling | cello | geography | whistling | pottery | bell ringing

# dish
boiled cabbage | mutton casserole | apple dumplings | grilled kippers | buttered carrots | porridge
cherry pudding | lentil fritters | pickled mackerel | vanilla jelly | stewed celery | treacle tart

# ailment
swollen ankle | terrible cough | blister | shoulder | nervous twitch | fever | wobbly knee
