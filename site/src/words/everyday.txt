able about above accept acid acorn acre act actor adapt add admire admit adopt adult advise after
again age agent agree ahead aid aim air alarm album alert alike alive all allow almost alone along
also always amaze among anchor angel angle animal ankle answer ant any apart ape appear apple apron
arch area argue arm army around arrive arrow art artist ash ask ate atom attach attend aunt autumn
avoid awake award away
baby back bad badge bag bail bait bake baker ball banana band bank banner bar bare bark barn barrel
base basin basket bat bath bay beach bead beak beam bean bear beard beast beat beaver bed bee beet
beetle before beg began begin behave behind bell below belt bench bend bent berry best bet better
big bike bill bin bird bit bite bitter black blade blame blank blast blaze blend blew blink bliss
block bloom blow blue blush board boast boat body boil bold bolt bond bone book boom boost boot
border born borrow boss both bother bottle bounce bow bowl box boy brain brake branch brand brave
bread break breath breeze brew brick bride bridge brief bright bring broad broke broken brook broom
brown brush bubble bucket bud bug build built bulb bull bump bun bunch bundle burn bury bus bush
busy butter button buy
cab cabin cable cafe cage cake calf call called calm came camel camera camp can canal cancel candle
candy cane canoe cap cape car card care carpet carrot carry cart carve case cash cast castle cat
catch caught cause cave cell cellar center chain chair chalk chance change charge charm chart chase
chat cheap cheat check cheek cheer cheese chef cherry chess chest chew chick chief child chill chin
chip choice choose chop chord cinema circle circus city claim clam clap class claw clay clean clear
clerk clever click cliff climb clip cloak clock close cloth cloud clown club clue coach coal coast
coat cod code coffee coil coin cola cold collar colt comb cone cook cookie cool cope copper copy
coral cord core cork corn corner cost cotton couch could count course court cousin cove cover cow
crab crack cradle craft crane crash crate crawl cream create credit creek crest crew crisp crop
cross crow crowd crown crumb crush crust cry cub cube cuddle cup cure curl curve cut cute cycle
daily daisy damp dance dancer dangle dare dark dart dash date dawn day deal dear decide deck deed
deep deer defend delay demand den dent desert design desk detect dew dial diary did dig dime dine
diner dinner dip dirt dish dive divide dock doctor does dog doll dollar dome done door dose dot
double doubt dove down doze dozen draft drag dragon drain drank draw drawer drawn dream dress drew
drift drill drink drip drive driver drop drove drum dry duck dug dull dump dune during dust dusty
duty dye
each eager eagle ear early earn earth ease east easy eat echo edge edit eel egg eight elbow eleven
elm else empty end engine enjoy enough enter equal era error escape even event ever every exam exist
exit expand expect extra eye
fable face fact fade fail faint fair fairy fall false fame family famous fan fancy fang far farm
farmer fast fat fate father fear feast fed fee feed feel feet fell felt fence fern fetch fever few
field fifty fig fight figure file fill film filter fin find fine finger finish fire firm first fish
fit five fix flag flake flame flap flash flask flat flea fleet flew flip float flock flood floor
flour flow flower flown flute fly foam focus fog foil fold follow fond food fool foot force forest
fork form fort forty found four fourth fox frame free fresh friend frog from front frost frown
frozen fruit fry fuel full fun fund funny fur
gain game gang gap garage garden garlic gas gasp gate gather gave gaze gear geese gem gentle get
ghost giant gift giggle ginger girl given glad glance glare glass glide globe glory glove glow glue
goal goat gold golden golf gone good goose got gown grab grace grade grain grand grant grape grasp
grass grate gray graze great green greet grew grill grin grip groan group grove grow growl grown
guard guess guest guide guitar gull gum
habit had hail hair half hall halt hammer hand handle handy hang happy harbor hard hare harm harp
has hat hatch hate haul have hawk hay head heal heap hear heard heart heat heavy hedge heel held
hello helmet help hen her herb herd here hero heron hid hidden hide high hike hill him hint hip hire
his hit hive hog hold hole home honest honey hood hook hoot hop hope horn horse hose host hot hotel
hound hour house how howl hug huge hum humble hung hungry hunt hunter hurry hurt hush hut
ice idea ideal ignore image inch ink inn insect inside insist into invent invite iron island isle
itch item
jacket jam jar jaw jeep jelly jet jewel job jog join joke jolly joy judge jug juggle juice jump
jungle just
keep kept kettle key kick kid kind king kiss kit kite kitten knee knew knife knit knock knot know
known
lab label lace lack lad ladder ladle lady laid lake lamb lamp land lane lap large lark last late
later laugh launch law lawn lay layer lazy lead leader leaf leak lean leap learn least leave led
left leg lemon lend lens lent less lesson let letter level lever lick lid lie life lift light like
lily lime limit line link lion lip list listen lit little live lively lizard load loaf loan lock
lodge loft log lonely long look loop loose lord lose loss lost lot loud love lovely low luck lucky
lunch lung
mad made magic magnet mail make man manage mane mango many map maple marble march mare mark market
marry marvel mask mast master mat match mate matter may maybe maze meadow meal mean meat medal meet
mellow melody melon melt men mend menu merge merry messy met metal meter mice middle might mild mile
milk mill mind mine miner mint minute mirror miss mist mix moan model modern mole moment money
monkey month mood moon mop moral more moss most moth mother motor mound mount mouse mouth move movie
much mud muddy muffin mug mule mumble music must
nail name nap napkin narrow nature near nearly neat neck need needle nest net never new next nice
night nine nod noise noisy none noodle noon north nose not note notice novel now number nurse nut
oak oar oat obey ocean odd off offer often oil old olive once one onion only open opera orange orbit
order organ other otter our out oven over owe owl own owner oyster
pace pack pad paddle page paid pail pain paint pair palace pale palm pan panda panel panic paper
parade parcel parent park parrot part party pass past pasta pastry pat path pause paw pay pea peace
peach peak peanut pear pearl pebble peck pedal peel pen pencil penny people pepper perch permit
person pest pet petal phone piano pick pickle picnic pie piece pier pig pile pillow pilot pin pinch
pine pink pint pipe pirate pit pitch pizza place plain plan plane planet plank plant plate play
player please plenty plot plow plug plum plump plunge pocket pod poem poet point poke pole polish
polite pond ponder pony pool poor pop porch port pose post pot potato pound pour power praise pray
prefer press pretty price pride prime prince print prize proud prove prune pub pull pump pup pure
purple purse push put puzzle
queen quest quick quiet quilt quote
rabbit race rack radio raft rag raid rail rain rainy raise rake ram ramp ran ranch range rank rare
rat rate rather rattle raven raw ray reach react read reader ready real really reason record red
reduce reed reef reel refuse relate relax remain remind remove rent repair repeat reply report
rescue rest result retire return reveal reward rib ribbon rice rich riddle ride rider ridge right
rim ring rinse rip ripe ripple rise risk river road roam roar roast rob robe robin robot rock rocket
rocky rod rode role roll roof room root rope rose rot rough round route row royal rub rude rug ruin
rule ruler run rush rust rustle rusty
sack sad saddle safe sage said sail sailor salad sale salt salty same sample sand sandy sang sank
sat sauce save saw say scale scan scare scarf scene scent school scoop score scout scrape scream
screen scrub sea seal seam search season seat second secret see seed seek seem select sell send
sense sent serve set settle seven shade shadow shake shall shape share shark sharp shave she shed
sheep sheet shelf shell shield shift shin shine shiny ship shirt shiver shock shoe shone shook shoot
shop shore short shot shout shovel show shower shown shut shy sick side sigh sight sign signal
silent silk silly silver simple since sing singer single sink sip sister sit site six size skate
sketch ski skill skin skip skirt sky slam slap slate sled sleep sleepy sleeve slept slice slide slim
slip slope slot slow slowly slug small smart smash smell smile smoke smooth snack snail snake snap
sneak sneeze snore snow snowy soak soap soar sock soda sofa soft soil sold sole solid solve some son
song soon sore sorry sort soul sound soup sour south space spare spark speak spear speed spell spend
spent spice spider spike spill spin spine spirit splash spoil spoke sponge spoon sport spot spray
spread spring sprint sprout spy square squash stable stack stage stain stair stake stale stalk stamp
stand star stare start state statue stay steady steak steal steam steel steep steer stem step stern
stick stiff still sting stir stole stone stood stool stop store stork storm stormy story stove strap
straw stream street string strip stripe stroll strong study such sudden sugar suit sum summer sun
sung sunk sunny sunset super supper supply sure surf surge swam swamp swan swap swarm sway sweep
sweet swept swift swim swing swirl switch sword
table tablet tackle tag tail tailor take tale talk tall tame tan tangle tank tap tape task taste tea
teach team tear tease teeth tell temple ten tend tender tent term test text than thank that the
their them then there these they thick thief thin thing think third thirty this thorn those thread
three threw throat throw thumb tick ticket tickle tide tidy tie tiger tight tile tilt timber time
timer tin tiny tip tire title toad toast today toe told tomato ton tone too took tool tooth top
torch tore torn toss total touch tough tour towel tower town toy trace track trade trail train trait
trap travel tray treat tree tribe trick trim trip trout truck true trunk trust truth try tub tube
tuck tug tulip tumble tune tunnel turn turtle twelve twenty twig twin twirl twist two type
uncle under unfold unit unite unlock until upon use usual
valley value van vanish vase vast verse very vest vet view villa vine violin visit voice vote voyage
wade wag wagon waist wait waiter wake walk wall wallet walnut wand wander want war warm warn warp
was wash wasp waste watch water wave wax way weak wear web weed week weigh well went were west wet
whale what wheat wheel when where which while whip whirl white who whole why wide wife wig wild will
win wind window windy wine wing wink winner winter wipe wire wise wish witch with wizard wobble woke
wolf woman won wonder wood wooden wool word wore work world worm worn worry worth would wrap wreck
wrist write writer wrote
yam yard yarn yawn year yell yellow yes yet yield you young your
zebra zero zip zone zoo zoom
