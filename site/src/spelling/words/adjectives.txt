absolute absurd accidental accurate active actual additional admirable affectionate agreeable
alarming amazing ancient angry annual anxious appalling apparent appropriate approximate attentive
attractive automatic awful awkward bad bald basic beautiful big bitter black bland blank bleak
blind blond blue blunt bold brave brief bright brilliant brisk broad brown busy calm capable
careful careless casual cautious central certain charming cheap cheerful chilly civil classic clean
clear clever close cloudy clumsy coarse cold colossal comfortable comic common complete complex
compliant confident conscious considerable consistent constant content continual continuous
convenient cool correct cosy cozy crazy creamy creative crisp critical crooked cross crucial cruel
curious current cute damp dangerous dark dead deaf dear decent deep definite deliberate delicate
delicious delightful dense desperate different difficult dim direct dirty discreet dismal distant
distinct dizzy doubtful dramatic dreadful dull dumb dusty dutiful eager earnest easy economic
effective efficient electric elegant enormous enthusiastic entire equal especial essential eternal
even eventual evident evil exact excellent exceptional excessive expensive external extraordinary
extreme faint fair faithful false familiar famous fantastic fashionable fat fearful feeble fierce
final financial fine firm flat fluffy foggy fond foolish formal former fortunate foul frank frantic
free frequent fresh frightful funny furious general generous gentle genuine glad gloomy glorious
gorgeous graceful gradual grand grateful gray great greedy green grey grim gross grumpy guilty
handsome handy happy hard harmless harsh hasty healthy hearty heavy helpful helpless heroic hideous
high historical hoarse hollow honest hopeful hopeless horrible horrid hot huge humble humorous
hungry icy ideal identical idle immediate immense impatient important impossible impressive
incidental incredible independent indignant individual inevitable initial innocent instant
intelligent intense internal international irresistible jealous joyful keen kind large late lazy
legal light literal local logical loose loud low loyal lucky lumpy mad magical magnificent
marvellous marvelous massive mature mean medical mental merciful mere merry messy mighty mild
mischievous miserable misty moderate modern modest moist moral mournful muddy musical mutual
mysterious narrow nasty national natural naughty near neat necessary negative nervous new nice
noble noisy normal noticeable obvious occasional odd official ordinary original painful pale
partial particular passionate patient peaceful peculiar perfect permanent persistent personal
physical pink plain playful pleasant plump polite political poor popular positive possible
potential powerful practical precious precise present pretty previous primary principal private
probable professional prompt proper proud punctual pure quaint quick quiet random rapid rare raw
ready real reasonable recent red regular relative reliable religious reluctant remarkable remote
respectable respectful responsible restless rich ridiculous right ripe romantic rotten rough round
royal rude rusty sad safe salty sandy sane scarce scary secret secure selfish sensible sensitive
separate serious severe shabby shallow sharp sheer shiny short shy sick significant silent similar
simple sincere skilful sleepy slight slim slow sly smart smooth snug social soft soggy solemn solid
sore sour special specific spectacular spicy splendid stale steady steep stern sticky stiff stormy
stout straight strange strict strong stubborn stupid subtle successful sudden sufficient suitable
sullen sunny superb sure surprising suspicious sweet swift tasty technical tender tense terrible
terrific thankful thick thin thirsty thorough thoughtful tidy tight timid tiny total tough
traditional tragic tremendous triumphant typical ultimate uncomfortable unexpected unfair
unfortunate unhappy unique unnecessary unpleasant unusual urgent useful useless usual utter vague
vain valuable various vast vigorous violent virtual visible vital vivid warm weak weary weird wet
white wicked wide wild windy wise wistful witty wonderful wrong young
