adorn auction batch beard behove berate bide binge black blank bleach bleat blind blob blot boat
bobble boom boost brake breach bread brine broil brook bust butt cache calm canvass caress cart cash
castle categorize champ chap chuck clamp clasp cleanse clothe cobble commend compere compost conform
constrict coop course crackle cramp crap crate crave crease cremate croak crook crouch crow crumb
curdle debit debut deign deplete deport derive distract down drawl drone droop ensue envelop excise
expend factorise factorize fare fatten fete feud fine flail flavor flavour fleece flit flout frame
free froth fund fuse gambol garb gig gild gorge graft grain gripe groove gust gyrate hail hare heave
heed heel hiss hoop hoot hoover hurtle impart indict instill insulate joggle joint jug jut keel kit
knee lather lessen lisp loose loot lop lope lounge lunch lunge mar maul memorize misplay misuse moon
mope mourn needle nobble notch pad pain pall pan pare party patter peach peal peter piece pill pine
plane plate plop plump ply poop pot prate predicate preform prick prickle prise prop pry puddle
purse putt rack rally rat ready recode redact reenter reflate rein relay relive remand replay resole
retrain retry retune reuse revel revere reword riffle robe room roost rotate roust rout rue sack
sand scar scarf scorn scour scram scrap scupper sear secrete seed sever shack shear shell shimmer
shin shoo short shred shrill shuck shuttle sift sight singe single site size skin skulk slash slate
slick slink slop sluice smock smother snag snake sniffle snip snog soil solder sour spar spear spite
splice spool sport squish stake stale stampede star stave steel steep stoop storm stream strew
stripe strop suckle swaddle swerve tail tank tape team teethe thread thrust tier tipple top tot
treadle treble trend trial trill truck twine unblock unpick untie varnish wad wage waggle warp weary
weave wed weight wet while wiggle wine wing winkle wrest writhe yodel
