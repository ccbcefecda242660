aaron abby abe abigail ada adam adele adrian adriana adrienne african agnes ahmed aidan aiden aileen
ailsa aimee aine aisha al alan alana alastair alba alberta alberto albie alec alex alexa alexander
alexandra alexis alf alfie alfred ali alicia alina aline alisa alison alissa alistair allan allen
allie allison ally alma alvin alyssa amanda amber amelia amelie ami amie amir amos amy ana anders
andre andrea andreas andres andrew andy angela angelo angie angus anita annabel annette annie
anthony anton antonia antonio antony anya aoife arab arabic ari aria ariana ariel arlen arlene arlo
arnie arnold arturo asa asher ashley ashton asian aubrey audrey augusta austin australian austria
austrian ava avery barbra barney barry bart bea beatriz beau becca becky belgian belinda bella belle
benjamin benny bernadette bernardo bernice bernie bert berta bertha beryl bess bessie beth bethany
betsy bette bettie bev beverly bianca billie blair blaire blake blanche bobbie bobby bonnie boris
boyd brad bradley brady bram brandi brandon brazil bree brenda brendan brent bret brett briana
brianna bridget briton britt britta brittany brock brody brooke bruce bruno bryan bryce bryn bryony
burt byron caitlin cal caleb callie callum calvin cameron camilla camille canadian candice cara
caren carey cari carie carin carla carli carlo carlos carly carmel carmen carol carole caroline
carolyn carrie carson carter casey cass cassie cath catherine cathy cecile cecilia cecily cedric
celia celine chad chandler charity charla charlene charley chas chelsea chelsey cheri cherie cheryl
chester chet chile chloe chrissy christa christian christie christina christine christopher christy
chuck cian ciara ciaran cindy clare clarence clarice clark claude claudia clem cleo clifford clive
clyde cody cole colin colleen collin colm connie connor conor conrad constance cora coral corey
corinne cormac corrie cory courtney craig cris cruz crystal cuba curt curtis cynthia cyril czech dai
dale damian damien damon dana dane dani dania daniela danielle danish dannie danny dante daphne dara
darci darcy daren darian darin dario darla darlene darrell darren darrin darryl daryl dave davey
davin davis davy dean deana deanna deb debbie deborah debra declan dee deena deirdre del delia della
delores dena denis deon derek derrick des desmond devin devon dewi diana diane dianne dick diego
dina dinah dion dirk dolores dom dominic don dona donald donna donnie dora doreen dorian dorie doris
dorothea dottie douglas drake duane duncan dustin dutch dwayne dwight dylan eamon earl ed eddie eden
edgar edie edmond edna eduard eduardo edwin edwina effie egypt eileen eilidh elaine eleanora elena
eli elias elijah elinor eliot elisa elisabeth elise eliza ella elle ellie elliot elliott ellis ellyn
elmer eloise elsa elsie elvira elvis emil emile emilee emilia emilie emlyn emmett emmy enid eoin
eric erica erik erika erin erma ernesto ernie errol esme estelle ester esther ethan etta euan eugene
eunice europeans eva evan evelyn evelyne evie ewan ezra fanny fatima fay faye felicity felix fergus
fern finbar finland finlay finley finn fiona flo flor flora floyd fran frances francis frankie franz
fraser freda freddy frederick fredric freya frida frieda gabby gabe gabriel gabriela gail gareth
garret garrett garry garth gavin gayle gemma gena gene geoff geoffrey georgia georgie georgina
geraldine geraldo gerard gerda germans gerry gertie gethin gil gilbert giles gill gillian gina ginny
gladys glen glenda glenn glenna gloria gordon grace gracie grady graeme graham greece greek greg
gregg gregory gus gwen gwyn hailey haley hallie hamish hana hank hanna hans harald harlan harley
harper harriett harris harrison harvey hassan hayden hayley hazel heather hector heidi helena helene
henri henriette herbie herman hester hetty hilary hilda hillary hollie hollis homer howard hubert
hugh hugo hunter huw iain ian ida ifor igor imogen ina indian ines ingrid innes ira iran iraq irene
iris irma irving isaac isabella isabelle isaiah isla isobel israel italians ivan ivana ivor izzy
jackie jackson jacob jacqueline jade jaden jaime jake jamal jamie jan jana janet janey janice janie
janine janis japanese jared jasmine jason jasper javier jay jayden jayne jean jeanie jeanne jed jeff
jeffrey jemma jen jenna jennie jennifer jeremy jeri jerome jerry jesse jessica jessie jesus jillian
jimmy jo joan joann joanna joanne jocelyn jodi jodie jody joel joey johan johann johanna johnnie
johnny jolene jon jonah jonas jonathan joni jonny jordan jorge jose josef joseph josephine josh
joshua josie joyce juan juanita jude judith judy jules julian juliana julie juliet julio julius
justin justine kai kara karen kari karin karl karla kat katherine kathleen kathryn kathy katie
katrina katy kay kaye kayla keira keith kelley kelli kellie kelly kelsey ken kendra kenneth kenny
kent kenya keri kerri kerry kevin kiera kieran kim kimberly kira kirk kirsten kirsty kitty korea
kris kristen kristi kristin kurt kyle kylie lacey lachlan lacy laila lamar lamont lana lance lara
larry lars latin laurel lauren laurence lauri laurie lawrence layla lea leah leanne lee leigh leila
len lenny lenora leo leon leona leonardo leonora leroy les lesley leslie lester leta levi lewis lexi
lia liam libby lila lili lilian lillian lillie lilly lina linda lindsay lindsey linnea lisa liz liza
lizzie lloyd logan lois lola lonnie lora loren lorena loretta lori lorie lorna lorne lorraine lorrie
lottie lou louella louie louisa luca lucas lucia lucie lucille lucinda luis luisa luke lulu luna
luther lydia lyla lyle lyn lynda lynn lynne mable mack maddie maddy madeleine madeline madge madison
mae maeve maggie maia maisie malcolm mandy manuel mara marcel marcia marco marcus marcy maren
margarita marge margery margie margo margot margret mari mariah mariam marianne marilyn marina mario
marion marisa marissa marjorie marla marlene marlin marlon marnie mars marsha marta martin martina
marty marvin mason mateo mathilda mattie matty maude maura maureen maurice mavis max maxine maxwell
maya meg megan mel melanie melba melinda melissa mellie melvin meredith merle merrill mervyn mexican
mia micah michaela michel michele michelle mick mickey miguel mila miley millie milly milo milton
mina mindy minnie mira miranda miriam mitch mitchell mitzi moe mohammed moira mollie mona monica
monte monty morag morgan morris moses muhammad murphy murray myles myra myron myrtle nadia nadine
nan naomi nat natalia natalie natasha nate nathan neal ned neil nell nelly nelson nepal nessa nettie
nia niall niamh nicholas nicky nico nicola nicolas nicole nikki niles nils nina noah noel nolan nora
norah noreen norma norman norway odessa oisin ola olga olivia olivier ollie olly omar opal ora orla
otis otto owen pablo paddy paige pam pamela patrice patricia patrick patsy patti patty paula pauline
paulo pedro peggy perla perry peru pete petey petra philippa philippe phillipa phillis phoebe
phyllis pia pierre pip pippa poland preston priscilla priya quentin quincy quinn rab rachael
rachelle rae rafael raj ralph ramon randall randy raquel raul raymond reba rebecca reece reed reese
reg regina reginald reid rena rene renee reuben reva rex rhea rhian rhoda rhodri rhonda rhys ria
ricardo richie rick rickie ricky riley rita robbie robby roberta roberto robyn rocco rodger rodney
roland rolf rolland roma roman romeo ron ronald ronan ronnie rory rosa rosalind roscoe rosemary
rosie ross rowan rowena roxanne roxie roy ruben ruby rudy rufus russ russell russian ruth ryan
sabrina sadie sal sallie samantha sammy samuel sandra santa sasha satan saul scarlett scot scots
scottish seamus sean sebastian selena selina selma serena sergio seth shana shane shannon shari
sharon shaun shauna shawn shay shea sheena sheila shelby shelley shelly sheree sheri sherri sherrie
sheryl shirley shona sian sid sidney sienna silas silvia silvio sinead siobhan skye sofia sofie sol
sonia sonja sonny sonya sophia spencer stacey stacie stacy stan stefan stefanie steffen steph
stephanie stephon stevan steven stevie stewart struan stu stuart sue susana susanna susannah susanne
susie suzanne suzy swede sweden swiss sybil sydney sylvia tamara tammy tamra tania tanner tanya tara
tatiana taylor ted teddy terence teresa teri terrance terrence terri terry tess tessa tessie texas
thai thalia thea thelma theo theodore theresa therese thom tia tiffany tilly timmy timothy tina
tobias toby tod todd tomas tommie toni tony tonya tori tracey tracy travis trent trevor trey tricia
trina trish tristan troy trudie trudy turk tyler tyra tyrone tyson una ursula val valerie vanessa
velma venus vera verity vern verna vernon veronica vic vicki vicky victor victoria vida vince
vincent vinnie viola violet virginia viv vivian wallace wally walt wanda warren wayne welsh wendell
wendy wes wesley whitney wilbur wiley wilfrid willa willem williams willie willis willy wilma wilson
winfred winnie winnifred winston woody wyatt xavier yasmin yasmine yolanda yvette yvonne zac zach
zachary zack zak zane zara zelda zoe
