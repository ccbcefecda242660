ad aka app asap atm bbc bbq bff blog bmi brb bro btu btw carb cctv cd ceo cgi cia con cpr cpu cv
deli demo diy dj dna doc dorm dpi dui dvd eco emo esp eta etc eu exec fab faq fax fbi fridge fro
fyi gal gcse geo gif gmt gpa gps gpu gym hiv hmm hq html ibm icu imo info intro iou iq irs isp lab
lcd lib limo lol ltd maths max mba memo meta mic mini mph mri nasa nato nba nfl nhs nope nsa omg
pda pdf perm phd pic pm pop pre prep pro promo ps pta pto pvc qed rac raf ram rep rna rom rpm rsvp
sat sci sec sim sis sms sos spec sri suv sync tba tbsp tech telly temp tho thru til tis tlc tsp tv
twas ufo uk uni url usa usb uv vcr veg vip vlog wifi www xmas yep yup
