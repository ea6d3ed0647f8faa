aback abacus abaft abase abased abases abash abate abated abates abbe abbes abbess abbey abbeys
abbot abbots abduct abeam abed abet abets abhor abhors abide abided abides abject abjure ablaze
abler ablest abloom ably aboard abode abodes abort aborts abound abrade abroad abrupt abs absent
absorb absurd abuse abused abuser abuses abut abuts abuzz abyss acacia accede accent access accord
accost accrue accuse ace aced aces acetic acetyl ache ached aches aching achoo achy acidic acidly
acids acing acorns acquit acres acrid across acted acting action active actors acts actual acuity
acumen acute acuter adage adages adagio adapts added addend adder adders addict adding addle addled
addles adds adduce adept adepts adhere adieu adieus adios adjoin adjure adjust adman admin admins
admits ado adobe adobes adopts adore adored adorer adores adorn adorns adrift adroit ads adsorb
adults advent adverb advert advice aeon aeons aerate aerial aerie aeries afar affair affect affirm
affix afford affray afghan afield afire aflame afloat afoot afore afoul afraid afresh afro afros aft
agape agar agars agate agates agave agaves aged ageing ageism ageist agency agenda agents ager ages
aghast agile agiler aging agleam aglow ago agog agony agreed agrees ague agues aha ahas ahem ahold
ahoy aide aided aider aiders aides aiding aids aikido ail ailed ailing ails aimed aiming aims airbag
airbed airbus aired airier airily airing airman airmen airs airway airy aisle aisles ajar akimbo
akin alarms alas albedo albeit albino albums alcove alder alders ale alee alerts ales alga algae
algal alias alibi alibis alien aliens alight align aligns alit alkali alkyl alkyls allay allays
allege allele alley alleys allied allies allot allots allows alloy alloys allude allure ally almond
alms aloe aloes aloft aloha alohas aloof aloud alp alpaca alpha alphas alpine alps altar altars
alter alters alto altos alum alumna alumni alums amain amass amazed amazes amazon amber ambers ambit
ambits amble ambled ambles ambush amen amend amends amens amid amidst amigo amigos amino aminos
amiss amity amoeba amok amoral amount amour amours amp ampere ample ampler amply amps ampule amuck
amulet amuse amused amuses analog and anemia anemic anew angels anger angers angina angled angler
angles angora angry angst angsts anime animes anion anions anise anises ankh ankhs ankles anklet
annal annals anneal annex annoy annoys annual annul annuls anode anodes anoint anomie anon anorak
ante anted antes anthem anther anti antic antics antler ants antsy anvil anvils anyhow anyone anyway
aorta aortas aortic apace apathy apes apex apexes aphid aphids apiary apiece aping aplomb apnea
apogee app appall appeal append apples apply apps aprons apse apses apt apter aptest aptly arable
arbor arbors arbour arc arcade arcana arcane arced arched archer arches archly arcing arcs ardent
ardor ardors ardour are areal areas arena arenas argent argon argons argosy argot argots argued
arguer argues argyle aria arias arid aright aril arils arise arisen arises armada armed armful
armies arming armlet armor armors armory armour armpit arms arnica aroma aromas arose arouse arrant
array arrays arrear arrest arrows arroyo arson arsons artery artful artier arts artsy arty ascend
ascent ascot ascots ashen ashes ashore ashram ashy aside asides asked askew asking asks aslant
asleep asp aspect aspen aspens aspic aspics aspire asps assail assay assays assent assert assess
asset assets assign assist assize assort assume assure aster astern asters asthma astir astral
astray astute asylum ataxia atlas atoll atolls atomic atoms atonal atone atoned atones atop atria
atrial atrium attack attain attest attic attics attire attune auburn audio audios audit audits auger
augers aught aughts augur augurs augury august auk auks auntie aunts aunty aura aural auras aurora
author autism auto autos avail avails avant avast avatar avenge avenue aver avered avers averse
avert averts avian avians aviary avid avidly avocet avoids avow avowal avowed avows await awaits
awaken awakes awards aware awash awe awed aweigh awes awful awhile awing awl awls awning awoke
awoken awol awry axe axed axel axels axes axial axing axiom axioms axion axions axis axle axles aye
ayes azalea azure azures
baa baaed baaing baas babble babe babes babied babies baboon backed backer backs backup bacon bacons
bade badged badger badges badly baffle bagel bagels bagful bagged bagger baggy bags bah bailed
bailer bailey bails bairn bairns baited baits baked bakers bakery bakes baking bald balder baldly
baldy bale baled baleen baler bales baling balk balked balks balky ballad balled ballet ballot balls
balm balms balmy balsa balsam balsas bamboo ban banal banded bandit bands bandy bane banes bang
banged banger bangle bangs banish banjo banjos banked banker banks banned banns bans bantam banter
banyan banzai baobab bap baps barb barbed barbel barber barbs bard bards bared barely barer bares
barest barf barfed barfly barfs barge barged barges baring barium barked barker barks barley barman
barmen barmy barns baron barons barony barque barred barren barrio barrow bars barter basal basalt
based basely baser bases basest bash bashed basher bashes basic basics basil basils basing basins
basis bask basked basks basque bass basses basset baste basted baster bastes batch bate bated bates
bathe bathed bather bathes bathos baths batik batiks bating batman baton batons bats batted batten
batter battle batty bauble baud bawd bawdy bawl bawled bawls bayed baying bayou bayous bays bazaar
beacon beaded beadle beads beady beagle beaker beaks beaky beamed beams beanie beans beards bearer
bears beasts beaten beater beats beau beaus beaut beauts beauty bebop bebops became beck beckon
becks become bedbug bedded bedeck bedew bedews bedlam bedpan beds bedsit beech beef beefed beefs
beefy been beep beeped beeper beeps beer beers beery bees beets befall befell befit befits befog
befogs befoul begat beget begets beggar begged begins begone begot begs begun behalf behead beheld
behest behold beige beiges being beings belay belays belch belfry belie belied belief belies belle
belled belles bellow bells belly belong belted belts beluga bemoan bemuse bender bends bendy benign
benumb berate bereft beret berets berg bergs berm berms berth berths beryl beryls beset besets
beside besom besoms bestir bestow bests beta betake betas betel betels betide betook betray bets
bettor bevel bevels bevies bevy bewail beware beyond bezel bezels bias biased biases bib bibbed
bible bibles bibs bicep biceps bicker bid bidden bidder biddy bide bided bides bidet bidets biding
bids bier biers bigamy bigger biggie bight bights bigot bigots bigwig bijou biked biker bikers bikes
biking bikini bile biles bilge bilges bilk bilked bilks billed billet billow bills billy binary bind
binder binds binge binged binges bingo bingos bins bio biome biomes bionic biopic biopsy bios biota
biotas biotic biped bipeds birch birdie birds birth births bisect bishop bison bisons bisque bistro
biter biters bites biting bitmap bits bitsy bitten bitty blab blabs blacks bladed blades blah blamed
blames blanch bland blanks blare blared blares blase blasts blat blazed blazer blazes blazon bleach
bleak bleary bleat bleats bled bleed bleeds bleep bleeps blench blends blent bless blest blight
blimp blimps blind blinds blinks blintz blip blips blithe blitz bloat bloats blob blobs bloc blocks
blocky blocs blog blogs bloke blokes blond blonde blonds blood bloods bloody blooms blot blotch
blots blouse blower blown blows blowsy blowup blowy bluer blues bluest bluesy bluff bluffs bluish
blunt blunts blur blurb blurbs blurry blurs blurt blurts boa boar boards boars boas boasts boated
boater boats bob bobbed bobbin bobble bobcat bobs bod bode boded bodega bodes bodice bodies bodily
boding bodkin bods boffin bog bogey bogeys bogged boggle boggy bogie bogies bogs bogus boiled boiler
boils boink bolder boldly bole bolero boles boll bolls bolted bolter bolts bomb bombed bomber bombs
bonbon bonded bonds boned bones bongo bongos boning bonk bonked bonks bonnet bonnie bonny bonobo
bonsai bonus bony boo booby booed boogie booing booked bookie books boomed boomer booms boon boons
boor boors boos boosts booted bootee booth booths bootie boots booty booze boozed boozer boozes
boozy borage borax bore boreal bored borer borers bores boring borne borzoi bosh bosom bosoms boson
bosons bossed bosses bossy bosun bosuns bot botany botch bots bottom bough boughs bought boule
boules bouncy bound bounds bounty bourn bourns bout bouts bovine bowed bowel bowels bower bowers
bowing bowled bowleg bowler bowls bowman bowmen bows bowtie boxcar boxed boxer boxers boxes boxing
boxy boyish boys bozo bozos bra brace braced bracer braces bract bracts brad brads brae braes brag
brags braid braids brains brainy braise braked brakes bran brands brandy brans bras brash brass
brassy brat brats bratty brava braved braver braves bravo brawl brawls brawn brawns brawny bray
brayed brays brazen breach breads breaks bream breams breast bred breech breed breeds breezy breve
breves brewed brewer brews briar briars bribe bribed briber bribes bricks bridal brides bridle brie
briefs brier briers bries brig brigs brim brims brine brined brines brings brink brinks briny brisk
bro broach brogue broil broils broker brolly bronco bronze brooch brood broods broody brooks brooms
bros broth broths brow browns brows browse bruin bruins bruise brunch brunet brung brunt brunts
brushy brutal brute brutes bubbly buck bucked buckle bucks budded buddy budge budged budges budget
budgie buds buff buffed buffer buffet buffs bugged buggy bugle bugler bugles bugs builds bulbs
bulbul bulge bulged bulges bulgy bulk bulked bulks bulky bulla bullas bullet bulls bully bum bumble
bummed bummer bumped bumper bumps bumpy bums bunchy bung bunged bungee bungle bungs bunion bunk
bunked bunker bunks bunkum bunny buns bunt bunted bunts buoy buoyed buoys burble burden bureau burg
burger burgh burghs burgle burgs burial buried buries burl burlap burls burly burned burner burns
burnt burp burped burps burr burro burros burrow burrs bursa bursar bursas burst bursts busboy bused
buses bushel bushes bushy busied busier busies busily busing busk busked busker busks bussed busses
bust busted buster bustle busts busty but butane butch butler butt butte butted buttes butts buxom
buyer buyers buying buyout buys buzz buzzed buzzer buzzes bye bygone bylaw bylaws byline bypass
byplay byre byres byroad byte bytes byway byways byword
cabal cabals cabana cabbed cabbie cabby cabins cabled cables cabs cacao cacaos cache cached caches
cachet cackle cacti cactus cad caddie caddy cadet cadets cadge cadged cadger cadges cadre cadres
cads caesar cafes caftan caged cages cagey cagier cagily caging cagy caiman cairn cairns cajole
caked cakes caking calico caliph calk calks calla caller callow calls callus calmed calmer calmly
calms calve calved calves calyx cam camber camels cameo cameos camped camper camps campus campy cams
canals canape canard canary cancan cancer candid candor caned caner canes canine caning canker
canned canner cannon cannot canny canoed canoes canola canon canons canopy cans canst cant canted
canter canto canton cantor cantos cants canvas canyon caper capers capes capful caplet capo capos
capped caps captor carafe carat carats carb carbon carboy carbs carded cards cared careen career
carer carers cares caress caret carets cargo cargos carhop caries caring carnal carob carobs carol
carols carom caroms carp carpal carped carpel carps carrel cars carted cartel carter carton carts
carved carver carves casaba cased casein cases cashed cashes cashew casing casino cask casket casks
caste casted caster castes castor casts casual catchy cater caters catgut cation catkin catnap
catnip cats catsup cattle catty caucus caudal caulk caulks causal caused causes caveat caved cavern
caves caviar cavil cavils caving cavity cavort caw cawed cawing caws cay cays cease ceased ceases
cedar cedars cede ceded cedes ceding celery celiac cello cellos cells cement censer censor census
cent centre cents cereal cerise cervix chad chads chafe chafed chafes chaff chaffs chai chains
chairs chais chaise chakra chalet chalks chalky champ champs chancy chant chants chanty chaos chap
chapel chappy chaps char chard chards charms chars charts chary chased chaser chases chasm chasms
chaste chats chatty chaw chaws cheats checks cheeks cheeky cheep cheeps cheers cheery cheesy chefs
chela chelas cheque cherub chests chesty chewed chewer chews chewy chic chichi chicks chicle chide
chided chides chiefs chigoe chili chilis chilli chills chilly chime chimed chimes chimp chimps china
chinas chine chino chinos chins chintz chippy chips chirp chirps chirpy chisel chit chitin chits
chive chives chock chocks choir choirs choke choked choker chokes choler chomp chomps choosy choppy
chops choral chords chore chorea chores chorus chose chosen chow chows chroma chrome chubby chuck
chucks chuff chuffs chug chugs chukka chum chummy chump chumps chums chunk chunks chunky church
churl churls churn churns chute chutes ciao cicada cider ciders cigar cigars cilia cinch cinder
cipher circa cirque cirrus cite cited cites cities citing citric citron citrus civet civets civic
civics civil clack clacks clad clade clades clads claims clammy clamor clamp clamps clams clan clang
clangs clank clanks clans claps claque claret clash clasp clasps classy clause clave claves clawed
claws clayey clays cleans clears cleat cleats cleave clef clefs cleft clefts clench clergy cleric
clerks clevis clew clews cliche clicks client cliffs climax climbs clime climes clinch cline clines
cling clings clingy clinic clink clinks clips clique cloaca cloaks cloche clocks clod clods clog
clogs clomp clomps clone cloned clones clop clops closed closer closes closet clot clothe cloths
clots clouds cloudy clout clouts clove cloven clover cloves clowns cloy cloyed cloys clubs cluck
clucks clued clues cluing clump clumps clumpy clumsy clung clunk clunks clunky clutch coals coarse
coasts coated coater coati coatis coats coax coaxed coaxer coaxes cob cobalt cobble cobra cobras
cobs cobweb coccyx cocked cocker cockle cocks cocky cocoa cocoas cocoon coda codas coddle codec
codecs coded coder coders codes codex codger codify coding cods coed coeds coerce coeval coffer
coffin cog cogent cognac cogs coheir cohere coho cohort cohos cohost coif coifed coifs coiled coils
coined coiner coins coir coke cokes coky col colas colder coldly colds coleus colic colics collie
colon colons colony color colors colour cols colts column coma comas combat combed comber combo
combos combs come comedy comely comer comers comes comet comets comfit comfy comic comics coming
comity comma commas commit common comp comped compel comply comps con conch concur condo condor
condos coned cones coney coneys confab confer conga congas conger conic conics conies coning conk
conked conker conks conned cons consul convex convey convoy cony coo cooed cooing cooked cooker
cooks cooled cooler coolly cools coop cooped cooper coops coos coot coots cop copay coped copes
copied copier copies coping copped cops copse copsed copses copter copula coquet cor corals corbel
corded cordon cords cored corer cores corgi corgis coring corked corker corks corky cornea cornet
corns corny corona corps corpse corpus corral corset cortex cos cosh cosier cosign cosily cosine
cosmic cosmos cosset costar costed costly costs cosy cot cote cotes cots cotter cougar cough coughs
counts county coup coupe coupes couple coupon coups courts coven covens covers covert coves covet
covets covey coveys coward cowboy cowed cower cowers cowing cowl cowled cowls cowpat cowpea cowpox
cowrie cows coxa coy coyer coyest coyote coypu coypus cozen cozier cozily cozy crabby crabs cracks
crafts crafty crag craggy crags cram cramp cramps crams craned cranes crank cranks cranky cranny
crape crapes crappy crass crated crater crates cravat crave craved craven craves craw crawls crawly
craws crayon craze crazed crazes crazy creak creaks creaky creams creamy crease creche credo credos
creed creeds creeks creel creels creep creeps creepy creole crepe crepes crept cress crests crewed
crewel crews crib cribs crick cricks cried crier criers cries crime crimes crimp crimps cringe
cripes crises crisis crisps crispy critic croak croaks croaky crock crocks crocus croft crofts crone
crones crony crook crooks croon croons crops crotch crouch croup croups crowds crowed crowns crows
cru crud cruddy crude cruder cruel cruet cruets cruise crumbs crumby crummy crunch cruse crusts
crusty crutch crux cruxes crying crypt crypts cubby cubed cubes cubic cubics cubing cubism cubist
cubit cubits cuboid cubs cuckoo cud cuddly cudgel cuds cue cued cueing cues cuff cuffed cuffs cuing
cull culled culls cult cults cumin cumins cupful cupid cupids cupola cupped cups cur curacy curare
curate curb curbed curbs curd curdle curds cured curer cures curfew curia curias curie curies curing
curio curios curled curler curlew curls curly curry curs curse cursed curses cursor curt curter
curtly curtsy curved curves curvy cushy cusp cusped cuspid cusps cuss cussed cusses custom cutely
cuter cutest cutesy cutie cuties cutler cutlet cutoff cutout cuts cutter cyan cyber cyborg cycled
cycles cyclic cygnet cymbal cynic cynics cypher cyst cystic cysts czar czars
dab dabbed dabble dabs dace dacha dachas dactyl dad daddy dado dados dads daemon daffy daft dafter
dag dagger dahlia daikon dainty dairy dais daises dale dales dally dam damage damask dame dames
dammed damn damned damns damped dampen damper damply damps dams damsel damson danced dances dander
dandle dandy danger danish dank dankly dapper dapple dared dares daring darken darker darkly darks
darn darned darner darns darted darter darts dashed dasher dashes data dated dater dates dating
dative datum datums daub daubed dauber daubs daunt daunts daw dawdle dawned dawns daws daybed days
daze dazed dazes dazing dazzle deacon dead deaden deadly deaf deafen deafer dealer deals dealt dean
deans dearer dearie dearly dears dearth deary death deaths deb debar debark debars debase debate
debit debits debone debris debs debt debtor debts debug debugs debunk debut debuts decade decaf
decafs decal decals decamp decant decay decays deceit decent decked decks decode decor decors decoy
decoys decree decry deduce deduct deeded deeds deejay deem deemed deems deepen deeper deeply deeps
deface defame defeat defect defer defers defied defier defies defile define defog defogs deform
defray deft defter deftly defuse defy degree deice deiced deicer deices deify deign deigns deity
deject delays delete delft deli delis dell dells delta deltas delude deluge deluxe delve delved
delves demean demi demise demo demon demons demos demote demur demure demurs denial denied denier
denies denim denims denote dens dense denser dental dented dentin dents denude deny depart depend
depict deploy deport depose depot depots depth depths depute deputy derail derby deride derive
dermal dermis descry desire desist desks despot detach detail detain deter deters detest detour
deuce deuces device devil devils devise devoid devote devour devout dewier dewlap dews dewy dharma
dhoti dhotis dhow dhows diadem dialed dialer dialog dials diaper diatom dibble dibs dice diced dicer
dices dicey dicing dicker dicta dictum die died dies diesel diet dieted dieter diets differ digest
digger digit digits digs dike dikes dilate dill dills dilute dim dimer dimers dimes dimly dimmed
dimmer dimple dims dimwit din dined diners dines ding dinged dinghy dingle dingo dingos dings dingy
dining dink dinks dinkum dinky dinned dins dint dints diode diodes dipole dipped dipper dippy dips
dire direct direly direr direst dirge dirges dirk dirked dirks dirts dirty disarm disbar disc disco
discos discs discus dished dishes disk disks dismal dismay disown dispel diss dissed disses distal
distil disuse ditch dither ditsy ditto dittos ditty ditzy diva divan divans divas dived diver divers
divert dives divest divine diving divot divots divvy dizzy doable doc docent docile docked docker
docket docks docs dodder dodge dodged dodgem dodger dodges dodgy dodo dodos doe doer doers doff
doffed doffs doge doges dogged doggie doggo doggy dogie dogies dogleg dogma dogmas dogs doily doing
doings dojo dojos dole doled doles doling dollop dolls dolly dolmen dolour dolt dolts domain domed
domes doming domino don donate dongle donkey donned donor donors dons donut donuts doodad doodle
doom doomed dooms doors doozy dopant dope doped dopes dopey dopier doping dopy dories dork dorks
dorky dorm dormer dorms dorsal dory dos dosage dosed doses dosing doss dossed dosses dost dotage
dotard dote doted doter dotes doth doting dots dotted dotty doubly doubts dough doughs doughy dour
dourer dourly douse doused douses doves dowdy dowel dowels downed downer downs downy dowry dowse
dowsed dowser dowses doyen doyens dozed dozens dozer dozers dozes dozier dozing dozy drab drably
drabs drafts drafty draggy drags drains drake drakes dram drama dramas drams drape draped draper
drapes drawl drawls draws dray drays dread dreads dreams dreamt dreamy drear dreary dredge dregs
drench dressy dried drier driers dries driest drifts drills drily drinks drippy drips drivel driven
drives drogue droid droids droll drolly drone droned drones drool drools droop droops droopy drops
dropsy dross drover droves drown drowns drowse drowsy drub drubs drudge drug drugs druid druids drums drunk
drunks drupe drupes dryad dryads dryer dryers drying dryly dual duals dub dubbed dubbin dubs ducal
ducat ducats duchy ducked duckie ducks ducky duct ducts dud dude dudes duds due duel dueled dueler
duels duenna dues duet dueted duets duff duffel duffer duffs dugong dugout duh duke dukes dulcet
dulled duller dulls dully duly dumb dumbly dummy dumped dumper dumps dumpy dun dunce dunces dunes
dung dunk dunked dunks dunned dunno duns duo duos dupe duped dupes duping duplex duress durian durst
dusk dusks dusky dusted duster dusts duties duvet duvets dwarf dwarfs dweeb dweebs dwell dwells
dwelt dyad dyadic dyads dyed dyeing dyer dyers dyes dying dynamo
eagles eaglet eared earful earl earlap earls earned earner earns ears earths earthy earwax earwig
eased easel easels eases easier easily easing easter eaten eater eaters eatery eating eats eave
eaves ebb ebbed ebbing ebbs ebony echoed echoes echos eclair eclat eclats eco eczema eddied eddies
eddy edema edemas edged edges edgier edgily edging edgy edible edict edicts edify edited editor
edits eelier eels eely eerie eerier eerily efface effect effete effigy effort eft efts egest egests
eggcup egged egging eggnog eggs egoism egoist egress egret egrets eider eiders eighth eights eighty
either eject ejects eke eked ekes eking elapse elate elated elates elbows elder elders eldest elect
elects elegy elf elfin elfish elicit elide elided elides elite elites elixir elk elks ell ells elms
elope eloped eloper elopes elude eluded eludes elver elvers elves elvish email emails embalm embank
embark embed embeds ember embers emblem embody emboss embryo emcee emceed emcees emend emends emerge
emery emetic emigre emir emirs emit emits emo emoji emojis emote emoted emotes empire employ ems emu
emus enable enact enacts enamel enamor encamp encase encode encore endear ended ending endive endow
endows ends endue endued endues endure enema enemas enemy energy enfold engage engulf enigma enjoin
enjoys enlace enlist enmesh enmity ennui enrage enrich enrobe enroll ensign ensue ensued ensues
ensure entail enters entice entire entity entomb entrap entree entry envied envies envoy envoys envy
enzyme eolian eon eons epee epees epic epics epoch epochs epoxy equals equate equine equip equips
equity eras erase erased eraser erases erbium erect erects erg ergo ergs ermine ern erne erode
eroded erodes err errand errant errata erred erring errors errs ersatz erupt erupts eschew escort
escrow espied espies esprit espy essay essays estate esteem ester esters etch etched etcher etches
ethane ether ethers ethic ethics ethnic ethos ethyl eulogy eunuch eureka euro euros evade evaded
evader evades eve evened evenly evens events eves evict evicts evil evilly evils evince evoke evoked
evokes evolve ewe ewer ewers ewes exact exacts exalt exalts exams exceed excel excels except excess
excise excite excuse exempt exert exerts exhale exhort exhume exile exiled exiles exists exited
exits exodus exotic expel expels expend expert expire expiry expo export expos expose extant extend
extent extol extols extort extras exude exuded exudes exult exults eyed eyeful eyeing eyelet eyelid
eyes eying
fab fabled fables fabric facade faced faces facet facets facial facile facing factor facts fad faddy
faded fades fading fads faerie faery failed fails faints fairer fairly fairs faith faiths fajita
fake faked faker fakers fakes faking fakir fakirs falcon fallen fallow falls falser falter fames
famine famish fandom fanged fangs fanned fans farad farads farce farces fare fared fares farina
faring farmed farms farrow fasted fasten faster fasts fatal fated fates fathom fating fats fatten
fatter fatty fatwa fatwas faucet fault faults faulty faun fauna faunas fauns faux fave faves favor
favors favour fawn fawned fawner fawns fax faxed faxes faxing fay fays faze fazed fazes fazing
fealty feared fears feasts feat feats fecal feces feck fecund fedora feds feeble feebly feeder feeds
feeler feels fees feign feigns feint feints feisty feline felled feller fellow fells felon felons
felony felted felts female femur femurs fen fenced fencer fences fend fended fender fends fennel
fens feral ferns ferret ferric ferry fervid fervor fescue fess fessed fesses fester fetal fete feted
fetes fetid feting fetish fetter fettle fetus feud feudal feuded feuds fevers fewer fewest fey fez
fezes fiance fiasco fiat fiats fib fibbed fibber fiber fibers fibre fibres fibs fibula fiche fickle
fiddle fiddly fidget fie fief fiefs fields fiend fiends fierce fiery fiesta fife fifes fifth fifths
fights figs filch filed filer filers files filet filets filial filing filled filler fillet fillip
fills filly filmed films filmy filth filthy final finale finals finch finder finds fined finely
finer finery fines finest finial fining finis finite fink finks finny fins fiord fir fired firer
fires firing firmed firmer firmly firms firs firsts firth fiscal fished fisher fishes fishy fist
fists fitful fitly fits fitted fitter fiver fivers fives fixate fixed fixer fixers fixes fixing
fixity fizz fizzed fizzes fizzle fizzy fjord fjords flab flabby flabs flack flacks flacon flagon
flags flail flails flair flairs flak flaked flakes flaky flambe flamed flames flan flange flank
flanks flans flaps flare flared flares flashy flasks flatly flats flaunt flavor flaw flaws flax
flaxen flay flayed flays fleas fleck flecks fled fledge flee fleece fleecy flees fleets flesh fleshy
flex flexed flexes flexor flick flicks flied flier fliers flies flight flimsy flinch fling flings
flint flints flinty flips flirt flirts flirty flit flits floats floaty flocks floe floes flog flogs
floods floors flop floppy flops flora floral floras floret florid florin floss flossy flours floury
flout flouts flowed flows flu flub flubs flue fluent flues fluff fluffs fluffy fluid fluids fluke
flukes flume flumes flung flunk flunks flunky flurry flush fluted flutes fluty flux fluxed fluxes
flyer flyers flying flyway foal foaled foals foamed foams foamy fob fobbed fobs focal foci fodder
foe foes foetal foetus fogged foggy fogies fogs fogy foible foiled foils foist foists folded folder
folds folio folios folk folks folksy folky folly foment fonder fondle fondly fondue font fonts foods
fooled fools footed footer foots fop fops for forage foray forays forbad forbid forced forces ford
forded fords fore forego fores forge forged forger forges forget forgo forgot forked forks formal
format formed former forms forte fortes forth forts forum forums fossil foster fought foul fouled
fouler foully fouls founds fount founts fours fowl fowls foxed foxes foxier foxing foxy foyer foyers
fracas frail framed framer frames franc francs frank frappe frat frats fraud frauds fray frayed
frays freak freaks freaky freed freely freer frees freest freeze french frenzy fresco fret frets
friar friars friary fridge fried fries frieze fright frigid frill frills frilly fringe frisk frisks
frisky frit frits fritz frizz frizzy fro frock frocks froggy frogs frolic frond fronds fronts frosts
frosty froth froths frothy frowns frowsy froze frugal fruits fruity frump frumps frumpy fryer fryers
frying fuddle fudge fudged fudges fudgy fueled fuels fugue fugues fulfil fuller fully fumble fume
fumed fumes fuming funded funds fungal fungi fungus funk funked funks funky funnel furies furl
furled furls furor furore furors furrow furry furs fury furze furzes fuse fused fusee fusees fuses
fusing fusion fuss fussed fusses fussy fusty futile futon futons future fuzz fuzzes fuzzy
gab gabbed gabble gabby gable gabled gables gabs gad gadded gadfly gadget gads gaff gaffe gaffer
gaffes gaffs gag gaga gagged gaggle gags gaiety gaily gained gainer gains gait gaiter gaits gal gala
galas galaxy gale galena gales gall galled galley gallon gallop galls galoot galore galosh gals gam
gambit gamble gambol gamed gamely gamer gamers games gamete gamey gamier gamin gamine gaming gamins
gamma gammas gammon gams gamut gamuts gamy gander ganged gangly gangs gannet gantry gaol gaoler
gaols gape gaped gaper gapes gaping gaps gar garb garbed garble garbs gargle garish garner garnet
garret gars garter gasbag gases gash gashed gashes gasket gasped gasper gasps gassed gasses gassy
gat gateau gated gates gating gator gators gauche gaucho gaud gaudy gauge gauged gauges gaunt gauze
gauzes gauzy gavel gavels gawk gawked gawks gawky gawp gawped gawps gay gayer gazebo gazed gazer
gazers gazes gazing geared gears gecko geckos gee geek geeks geeky geezer geisha gel gelato geld
gelded gelds gelid gelled gels gelt gems gender gene genes genial genie genies genii genius genome
genre genres gent gently gentry gents genus gerbil germ germs gerund gets getup getups gewgaw geyser
ghetto ghosts ghoul ghouls giants gibber gibbet gibbon gibe gibed gibes gibing giblet giddy gifted
gifts gig gigged giggly gigs gild gilded gilder gilds gill gills gilt gimbal gimlet gimme gin gingko
ginkgo gins gird girded girder girdle girds girlie girls girly girt girth girths girts gist gists
git gits give givens giver givers gives giving gizmo gizmos glace glaces glacis glade glades gladly glamor
gland glands glared glares glassy glaze glazed glazes gleam gleams glean gleans glebe glebes glen
glens glib glibly glided glider glides glint glints glitch glitz glitzy gloat gloats glob global
globes globs glom gloms gloom glooms gloomy gloss glossy gloved gloves glowed glower glows glued
glues gluey glug glugs gluing glum glumly glut gluten gluts glycol glyph glyphs gnarl gnarls gnarly
gnash gnat gnats gnaw gnawed gnaws gneiss gnome gnomes gnomic gnu gnus goad goaded goads goalie
goals goatee goats gob gobbet gobble goblet goblin gobs god godly gods godson goer goers goes gofer
gofers goggle going goings goiter goitre golds golem golems golfed golfer golfs golly gonad gonads
goner goners gong gonged gongs gonna gonzo goo goodie goodly goods goody gooey goof goofed goofs
goofy googly goon goons goopy gopher gore gored gores gorge gorged gorges gorgon gorier goring gorp
gorse gory gos gosh gospel gossip gotcha goth gothic goths gotta gotten gouge gouged gouger gouges
gourd gourds gout gouts gouty govern gowns grabs graced graces grad graded grader grades grads graft
grafts graham grail grails grains grainy gram gramme grams gran grands grange granny grans grants
grapes graph graphs grasps grassy grated grater grates gratin gratis grave gravel graven graver
graves gravy grayed grayer grays grazed grazer grazes grease greasy greats grebe grebes greed greeds
greedy greens greeny greets grey greyed greyer greys grid grids grief griefs grieve grille grills
grim grime grimed grimes grimly grimy grind grinds grins gripe griped gripes grippe grips grisly
grist grists grit grits gritty groans groat groats grocer grog groggy grogs groin groins grok groom
grooms groove groovy grope groped gropes gross grot grotto grotty grouch ground groups grouse grout
grouts grovel groves grower growls growly grows growth grub grubby grubs grudge gruel gruels gruff
grump grumps grumpy grunge grungy grunt grunts guano guanos guards guava guavas guests guff guffaw
guffs guided guides guild guilds guile guiles guilt guilts guilty guinea guise guises gulag gulags
gulch gulf gulfs gulled gullet gulley gulls gully gulp gulped gulps gumbo gumbos gummed gummy gums
gun gunk gunks gunky gunman gunmen gunned gunner guns guppy gurgle gurney guru gurus gush gushed
gusher gushes gushy gusset gussy gust gusted gusto gustos gusts gusty gut guts gutsy gutted gutter
guy guys guzzle gypsum gyrate gyre gyres gyro gyros
habits hack hacked hacker hackle hacks hadst haft hafts hag haggis haggle hags hah haha haiku haikus
hailed hails hairdo hairs hairy hajji hajjis hake hakes halal halals hale haler halest halide hallo
hallos hallow halls halo halos halted halter halts halve halved halves ham hamlet hammy hamper hams
handed hands hangar hanger hangs hangup hank hanker hankie hanks hanky hansom hap happen haps harass
harden harder hardly hardy hared harem harems hares haring hark harked harken harks harmed harms
harped harper harps harpy harrow harry harsh hart harts hash hashed hashes hasp hasps hassle hast
haste hasted hasten hastes hasty hatbox hated hater haters hates hatful hath hating hatpin hatred
hats hatter hauled hauler hauls haunch haunt haunts haven havens haves having havoc havocs haw hawked
hawker hawks haws hawser hays hazard haze hazed hazel hazels hazes hazier hazily hazing hazy headed
header heads heady healed healer heals health heaped heaps hearer hears hearse hearth hearts hearty
heated heater heath heaths heats heave heaved heaven heaves heck heckle hecks hectic hector hedged
hedger hedges heed heeded heeds heehaw heeled heels heft hefted hefts hefty heifer height heir heirs
heist heists helium helix hell hellos hells helm helms helot helots helped helper helps hem hemmed hemp
hempen hemps hems hence henna hennas hens hep herald herbal herbs herded herder herds hereby herein
hereof heresy hereto hermit hernia heroes heroic heroin herons herpes hers hertz hew hewed hewer
hewers hewing hewn hews hex hexane hexed hexes hexing hey heyday hiatus hiccup hick hickey hicks
hider hiders hides hiding hie hied hies higher highly highs hijack hiked hiker hikers hikes hiking
hilled hills hilly hilt hilts hind hinder hinds hinge hinged hinges hinted hinter hints hippie hippo
hippos hippy hips hired hirer hirers hires hiring hiss hissed hisses hist hitch hither hitman hitmen
hits hitter hives hiya hmm hoagie hoard hoards hoarse hoary hoax hoaxed hoaxer hoaxes hob hobbit
hobble hobby hobnob hobo hoboes hobos hobs hock hockey hocks hod hods hoe hoed hoeing hoes hogan
hogans hogged hogs hoist hoists hokey hokum hokums holder holds holdup holed holes holey holier
holily holing holism holler hollow holly holm holms holt holts holy homage hombre homed homely homer
homers homes homey homily homing hominy homy honcho hone honed hones honeys honing honk honked
honker honks honor honors honour hooch hooded hoodie hoodoo hoods hooey hoof hoofed hoofer hoofs
hookah hooked hooker hooks hookup hoop hooped hoopla hoopoe hoops hooray hooted hooter hoots hooves
hoped hopes hoping hopped hopper hops hora horas horde hordes horned hornet horns horrid horror
horsed horses horsey hosed hoses hosier hosing hosted hostel hosts hotbed hotdog hotels hotkey hotly
hotpot hotter hounds hourly hours housed houses hovel hovels hover hovers howdah howdy howled howler
howls hoy hub hubbub hubby hubcap hubris hubs huddle hue hued hues huff huffed huffs huffy hugely
huger hugest hugged hugger hugs huh hula hulas hulk hulked hulks hull hulled hullo hulls human
humane humans humbly humbug humid hummed hummer hummus humor humors humour hump humped humph humps
humpy hums humus hunch hunger hunk hunker hunks hunky hunted hunts hurdle hurl hurled hurler hurls
hurly hurrah hurray hurtle hurts hushed hushes husk husked husker husks husky hussar hustle hutch
huts hybrid hydra hydras hyena hyenas hymn hymnal hymns hype hyped hyper hypes hyphen hyping hyssop
iambic ibex ibexes ibis ibises icebox icecap iced iceman icemen icer icers ices icicle icier iciest
icily icing icings icky icon iconic icons icy ideals ideas ideate ides idiocy idiom idioms idiot
idiots idle idled idler idlers idles idlest idling idol idols idyll idylls iffy ifs igloo igloos
ignite iguana ileum iliac ilium ilk ills imaged images imago imagos imam imams imbed imbeds imbibe
imbue imbued imbues immune immure imp impact impair impala impale impart impede impel impels impend
impish imply import impose impost imps impugn impure impute inane inapt inborn inbox inbred incase
inched inches incise incite income incur incurs incus indeed indent index indict indie indies indigo
indium indoor induce induct inept inert infamy infant infect infer infers infest infill infirm infix
inflow influx info inform infra infuse ingest ingot ingots inhale inhere inject injure injury inked
inkier inking inkjet inkpot inks inky inlaid inland inlay inlays inlet inlets inmate inmost innate
inner inning inns input inputs inroad inrush ins insane inseam insert inset insets insole instal
instar instep instil insult insure intact intake intend intent inter intern inters intone intro
intros intuit inturn inure inured inures invade invert invest invoke inward iodide iodine ion ionic
ionise ionize ions iota iotas ipecac irate ire ireful iris irises irk irked irking irks ironed
ironer ironic irons irony irrupt isles islet islets isobar isomer issue issued issuer issues italic
itched itches itchy items its itself ivies ivory ivy
jab jabbed jabber jabot jabots jabs jack jackal jacked jacks jade jaded jades jading jag jags jaguar
jail jailed jailer jailor jails jalopy jamb jambs jammed jammer jammy jams jangle jape japed japes
japing jargon jarred jars jasper jaunt jaunts jaunty java javas jawed jawing jaws jay jaycee jays
jazz jazzed jazzes jazzy jean jeans jeeps jeer jeered jeers jeez jejune jell jelled jells jemmy
jenny jerk jerked jerkin jerks jerky jersey jest jested jester jests jetlag jets jetsam jetted jetty
jewels jib jibbed jibe jibed jibes jibing jibs jiffy jig jigged jigger jiggle jiggly jigs jigsaw
jihad jihads jilt jilted jilts jimmy jingle jingly jink jinked jinks jinn jinx jinxed jinxes jitney
jitter jive jived jives jiving jobber jobs jock jockey jocks jocose jocund joe jogged jogger joggle
jogs john johns joined joiner joins joint joints joist joists joked joker jokers jokes jokey joking
jolt jolted jolts josh joshed joshes jostle jot jots jotted jotter joule joules jounce joust jousts
jovial jowl jowls jowly joyful joying joyous joys judder judged judges judo jugs juiced juicer
juices juicy jujube juke jukes julep juleps jumble jumbo jumbos jumped jumper jumps jumpy junco
juncos junior junk junked junker junket junkie junks junky junta juntas juries jurist juror jurors
jury juster justly jut jute jutes juts jutted
kabob kabobs kabuki kaftan kaiser kale kales kaolin kapok kapoks kappa kappas kaput karat karate
karats karma karmas karmic kata kayak kayaks kazoo kazoos kebab kebabs keel keeled keels keen keened
keener keenly keens keeper keeps keg kegs kelp kelps kelvin ken kennel kens kerb kerbs kern kernel
kerns ketch ketone keyed keying keypad keys khaki khakis kibble kibitz kibosh kicked kicker kicks
kidded kidder kiddie kidnap kidney kids kill killed killer kills kiln kilns kilo kilos kilt kilter
kilts kimchi kimono kin kinda kinder kindle kindly kinds kine kingly kings kink kinked kinks kinky
kiosk kiosks kip kipper kips kismet kissed kisser kisses kitbag kited kites kith kiting kits kitsch
kitty kiwi kiwis klaxon kludge klutz knack knacks knap knaps knave knaves knead kneads kneed kneel
kneels knees knell knells knelt knifed knifes knight knits knives knob knobby knobs knocks knoll
knolls knots knotty knows koala koalas kohl koi kook kooks kooky kopek kopeks koppie kosher kowtow
kraal kraals kraken krill krills krona kronas kudos kudzu kudzus
labels labial labile labor labors labour labs lac laced laces lacier lacing lacked lackey lacks
lactic lacuna lacy laddie lade laded laden lades ladies lading ladled ladles lads lag lager lagers
lagged lagoon lags laic lain lair laird lairds lairs laity lakes lam lama lamas lambda lambed lambs
lame lamed lamely lament lamer lames lamest lamina laming lamps lams lanai lanais lance lanced
lancer lances lancet landed lander lands lanes lank lanker lanky lapdog lapel lapels lapped lappet
laps lapse lapsed lapses laptop larch lard larded larder lards lardy larger largo largos lariat
larked larks larva larvae larval larvas larynx lase lased laser lasers lases lash lashed lashes lass
lasses lassie lasso lassos lasted lastly lasts latch lately latent latest latex lath lathe lathed
lather lathes laths latish latte latter lattes laud lauded lauds laughs laurel lava lavage lavas
lave laved laver lavers laves lavish lawful lawman lawmen lawns laws lawyer lax laxer laxest laxity
layers laying layman laymen layoff layout lays laze lazed lazes lazier lazily lazing lea leach
leaded leaden leads leafed leafs leafy league leaked leaks leaky leaned leaner leans leant leaped
leaper leaps leapt learns learnt leas lease leased leases leash leaved leaven leaves lecher lector
ledge ledger ledges lee leech leek leeks leer leered leers leery lees leeway lefts lefty legacy
legal legals legate legato legend leggy legion legit legs legume lei leis lemma lemmas lemons lemur
lemurs lender lends length lenses lenten lentil leper lepers lepton lesion lessee lessen lesser
lessor lest lethal lets letup levee levees levels levers levity levy lewd lewder lewdly liable
liaise liar liars lib libel libels libido lice lichen licked licks lidded lido lidos lids lied lief
liege lieges lien liens lies lieu lieus lifer lifers lifted lifter lifts ligand lights lignin liked
likely liken likens likes liking lilac lilacs lilies lilt lilted lilts limb limbed limber limbo
limbos limbs limed limes limey liming limits limn limned limns limo limos limp limped limper limpet
limpid limply limps linage linden lineal linear lined linen linens liner liners lines lineup ling
linger lingo lingos lings lining linked linker links linnet lino linos lint lintel lints linty lions
lipase lipid lipids lippy lips liquid liquor lira liras lire lisp lisped lisps lissom listed lists
litany litchi lite liter liters lithe lither litmus litre litres litter lived liven livens liver
livers livery lives livid living llama llamas loach loaded loader loads loafed loafer loafs loam
loams loamy loaned loaner loans loath loathe loaves lob lobar lobbed lobby lobe lobes lobs local
locale locals locate loch loches loci locked locker locket locks lockup loco locos locus locust lode
lodes lodged lodger lodges lofted lofts lofty loge logged logger logic logics login logins logjam
logo logoff logon logos logout logs loin loins loiter loll lolled lolls lone loner loners longed
longer longs loo loofa loofah loofas looked looker looks lookup loom loomed looms loon loons loony
looped looper loops loopy loos loosed loosen looser looses loot looted looter loots lop lope loped
loper lopers lopes loping lopped lops lorded lordly lords lordy lore lores lorry loser losers loses
losing losses lossy lotion lots lotto lottos lotus louder loudly lough loughs lounge louse loused
louses lousy lout louts louver louvre loved lover lovers loves loving lowboy lowed lower lowers
lowest lowing lowly lows lox loyal luau luaus lube lubes lucid lucked lucks lucre luff luffed luffs
lug luge luged luges lugged luging lugs lull lulled lulls lulu lumbar lumber lumen lumens lummox
lump lumped lumps lumpy lunacy lunar lune lunge lunged lunges lungs lupin lupine lupins lupus lurch
lure lured lures lurid luring lurk lurked lurker lurks lush lusher lushly lust lusted luster lustre
lusts lusty lute lutes luxury lyceum lychee lye lying lymph lynx lynxes lyre lyres lyric lyrics
mac macaw macaws mace maces macho machos macro macron macros macs madam madame madams madcap madden
madder madly madman madmen madras mafia mafias mage mages maggot magi magics magma magmas magnum
magpie mahout maid maiden maids mailed mailer mails maim maimed maims main mainly mains maize maizes
major majors maker makers makes makeup making malady male males malice malign mall mallet mallow
malls malt malts malty mama mamas mamba mambas mambo mambos mamma mammal mammas mammon manes manful
manga mangas mange manger manges mangle mangos mangy mania maniac manias manic manila manioc manly
manna mannas manned manner manor manors manque mans manse manses manta mantas mantel mantis mantle
mantra manual manure maples mapped mapper maps mar maraca maraud mares marge marges margin marina
marine marked marker marks markup marl marlin marmot maroon marred marrow mars marsh marshy mart
marten martin marts martyr mas mascot maser masers mash mashed masher mashes masked masker masks
mason masons masque mass massed masses massif mastic masts mated mater mates matey math maths mating
matins matrix matron mats matte matted mattes mature matzo matzos maul mauled mauls mauve mauves
maven mavens maw maws max maxed maxes maxi maxim maxims maxis maybes mayday mayfly mayhem mayo mayor mayors
mazes mead meads meager meagre meals mealy meaner meanie meanly means meant meany measly meats meaty
mecca meccas medals meddle media medial median medias medic medico medics medium medlar medley
medusa meed meek meeker meekly meets megohm meh meld melds melee melees melons melted melts member
meme memes memo memoir memory memos menace menage mended mender mends menhir menial mental mentor
menus meow meowed meows mercer mercy mere merely merer merest merged merger merges merino merit
merits merlin merlot merman mermen mesa mesas mescal mesh meshed meshes meshy mess messed messes
meta metals mete meted meteor meters metes method methyl metier meting metre metres metric metro
metros mettle mew mewed mewing mewl mewled mewls mews mezzo mezzos miasma mica micas micro micron
micros mid midair midday midden midge midges midget midi midis midrib midst midway mien miens miff
miffed miffs mighty mikado mike mikes mil milder mildew mildly miles milieu milked milker milks
milky milled miller millet mills mime mimed mimes mimic mimics miming mimosa mince minced mincer
minces minded minder minds mined miners mines mingle mini minim minima minims mining minion minis
mink minks minnow minor minors minted minter mints minty minuet minus minx minxes mirage mire mired
mires miring mirth mis miscue misdo miser misers misery misfit mishap mishit mislay misled miso
missal missed misses missus missy misted mister mists misty misuse mite miter miters mites mitre
mitres mitt mitten mitts mixed mixer mixers mixes mixing mizzen moaned moaner moans moat moated
moats mob mobbed mobile mobs mocha mochas mock mocked mocker mocks mod modal mode models modem
modems modes modest modify modish mods module modulo mogul moguls mohair moiety moil moiled moils
moire moires moist molar molars mold molded molder molds moldy moles molest moll molls molt molted
molten molts mom mommy moms moneys monger monism monk monks monody months moo mooch moods moody
mooed mooing mooned moons moony moor moored moors moos moose mooses moot mooted moots mope moped
mopeds mopes mopey moping mopped moppet mops morale morals morass moray morays morbid morel morels
morgue morn morns moron morons morose morph morphs morrow morsel mortal mortar mosaic mosh mosque
mosses mossy mostly mote motel motels motes motet motets moths mothy motif motifs motile motion
motive motley motors mottle motto mottos moue mould moulds mouldy moult moults mounds mounts mourn
mourns moused mouser mouses mousey mousse mousy mouths mouthy moved mover movers moves movies moving
mow mowed mower mowers mowing mown mows moxie muck mucked mucks mucky mucous mucus muddle muds
muesli muff muffed muffle muffs mufti muftis mugged mugger muggy mugs mukluk mulch mules mulish mull
mullah mulled mullet mulls multi mum mummer mummy mumps mums munch mural murals murder murk murky
murmur muscat muscle muse mused muses museum mush mushed musher mushes mushy musing musk muskeg
musket musky muslin muss mussed mussel musses mussy muster musts musty mutant mutate mute muted
mutely muter mutes mutest muting mutiny mutt mutter mutton mutts mutual muumuu muzzle myopia myopic
myriad myrrh myrtle myself mystic myth mythic mythos myths
naan naans nab nabbed nabob nabobs nabs nacho nachos nacre nacres nadir nadirs naff nag nagged
nagger nags nah naiad naiads nailed nails naive naked named namely names naming nana nanas nanny
napalm nape napes napped nappy naps narc narcs nary nasal nasals nasty natal nation native natter
natty naught nausea naval nave navel navels naves navies navvy navy nay neap nearby neared nearer
nears neaten neater neatly nebula necked necks nectar nee needed needs needy negate neigh neighs
neon neons nephew nerd nerds nerdy nerve nerved nerves nervy nested nester nestle nests nether nets
netted nettle neural neuron neuter newbie newer newest newish newly news newsy newt newton newts
nexus niacin nib nibble nibs nicely nicer nicest nicety niche niched niches nick nicked nickel nicks
niece nieces nifty niggle nigh nights nighty nil nimble nimbly nimbus nines ninety ninja ninjas
ninny ninth ninths nip nipped nipper nipple nippy nips nit nitric nitro nits nitty nitwit nix nobble
noble nobler nobles nobly nobody nock nocks nodal nodded node nodes nods nodule noel noels nog
noggin nogs nohow noir noised noises nomad nomads nonce nonces nonfat noob noobs nook nooks noons
noose nooses nope nor norm normal norms norths nosed noses nosey nosh noshed noshes nosier nosing
nosy notary notate notch noted notes notify noting notion nougat nought noun nouns nova novae novas
novels novena novice noways nowt nozzle nth nuance nub nubbin nubby nubile nubs nuclei nude nudes
nudge nudged nudges nudist nudity nugget nuke nuked nukes nuking null nulls numb numbed numbly numbs
nun nuncio nuns nursed nurses nutmeg nutria nuts nutter nutty nuzzle nylon nylons nymph nymphs
oaf oafish oafs oaken oaks oars oases oasis oath oaths oats obese obeyed obeyer obeys obi obis obit
obits object oblate oblige oblong oboe oboes oboist obsess obtain obtuse occult occupy occur occurs
oceans ocelot ocher ochers ochre ochres octal octane octave octavo octet octets octopi ocular odder
oddest oddity oddly odds ode odes odious odium odor odors odour odours offal offend offers office
offing offs offset oft ogle ogled ogler oglers ogles ogling ogre ogres ogress ohm ohms ohs oilcan
oiled oiler oilers oilier oiling oils oily oink oinked oinks okapi okapis okay okayed okays okra
okras olden older oldest oldie oldies oldish olds ole oleo olio olives omega omegas omelet omen
omens omit omits ones onions online onrush onset onsets onside onto onus onuses onward onyx onyxes
oodles ooh oolong oomph oops ooze oozed oozes oozier oozing oozy opal opals opaque opened opener
openly opens operas opiate opine opined opines opium opiums oppose ops opt opted optic optics optima
opting option opts opus opuses oracle oral orally orals orate orated orates orator orb orbits orbs
orc orca orcas orchid orcs ordain ordeal orders ore ores organs oriel oriels orient origin oriole
orison ornate ornery orphan orts oryx oryxes orzo osier osiers osmium osprey ossify ostler others
otters ouch ought ounce ounces ours oust ousted ouster ousts outage outbid outbox outcry outdid
outdo outer outfit outfox outgo outgos outgun outing outlaw outlay outlet output outran outre outrun
outs outset outta outwit ouzo ova oval ovals ovary ovate ovens overdo overly overs overt ovine ovoid
ovular ovule ovules owed owes owing owlish owls owned owners owning owns oxbow oxbows oxcart oxen
oxford oxide oxides oxtail oxygen oyez ozone ozones
paced pacer pacers paces pacey pacify pacing packed packer packet packs pact pacts padded paddy
padre padres pads paean paeans paella pagan pagans paged pager pagers pages paging pagoda pah pails
pained pains paints paired pairs pal palate paled palely paler pales palest paling palish pall
palled pallet pallid pallor palls pally palmed palmer palms palmy pals palsy paltry pampa pampas
pamper panama pandas pander pane panels panes pang pangs panics panned pans pansy pant panted pantry
pants panty pap papa papacy papal papas papaw papaws papaya papers papery pappy paps papyri par
parch pardon pare pared parer parers pares pariah paring parish parity parka parkas parked parks
parlay parley parlor parody parole parry pars parse parsec parsed parser parses parson parted partly
parts pas pasha pashas passe passed passer passes pastas paste pasted pastel pastes pastor pasts
pasty patch patchy pate patent pater paters pates pathos paths patina patio patios patois patrol
patron pats patsy patted patten patter patty paunch pauper paused pauses pave paved paves paving
pawed pawing pawn pawned pawns pawpaw paws payday payee payees payer payers paying payoff payola
payout pays peachy peahen peaked peaks peaky peal pealed peals pearls pearly pears peas peat peats
peaty pebbly pec pecan pecans pecked pecks pecs pectin pedals pedant peddle pedlar pee peed peeing
peek peeked peeks peeled peeler peels peep peeped peeper peeps peer peered peers pees peeve peeved
peeves peewee peg pegged pegs pekoe pekoes pelf pellet pelmet pelt pelted pelts pelvic pelvis penal
pence pend pended pends penman penne penned pennon pens pent pents penury peon peons peony pep
pepped peppy peps pepsin peptic per peril perils period perish perk perked perks perky perm permed
perms perp perps pert perter peruse pesky peso pesos pester pestle pesto pestos pests petals petard
petite petrel petrol pets petted petty pew pews pewter phase phased phases phenol phew phi phial
phials phlegm phobia phobic phoebe phoned phones phoney phonic phony phooey photo photon photos
phrase phylum physic pianos piazza pic pica picas pickax picked picker picket picks pickup picky
picot picots pics piddle pidgin pieced piecer pieces pied pierce piers pies piety piffle pigeon
piggy piglet pigpen pigs pigsty pike pikes pilaf pilafs piled piles pileup pilfer piling pill pillar
pills pilots pimple pimply pinata pincer pineal pined pines piney ping pinged pings pining pinion
pinked pinker pinkie pinks pinky pinned pins pinto pintos pints pinup pinups pion pions pious pip
piped piper pipers pipes piping pipit pipits pippin pips pique piqued piques piracy pish pished
pishes piste pistes pistil pistol piston pita pitas pith piths pithy pitied pities pitman piton
pitons pits pitted pity pivot pivots pix pixel pixels pixie pixies pizzas placed placer places
placid plague plaice plaid plaids plains plaint plait plaits planar planed planer planes planks
plans plants plaque plasma plat plated platen plates plats played plays plaza plazas plea plead
pleads pleas pleat pleats pleb plebe plebes plebs pled pledge plenum pliant plied plier pliers plies
plight plinth plod plods plonk plonks plop plops plots plough plover plowed plows ploy ploys pluck
plucks plucky plugin plugs plumb plumbs plume plumed plumes plummy plumps plums plunk plunks plural
plus plush plushy ply plying poach pock pocks podded podium pods poems poesy poetic poetry poets
pogrom poi points pointy poise poised poises poison poked poker pokers pokes poking poky pol polar
poled poles police policy poling polio polity polka polkas poll polled pollen polls polo polos pols
polyp polyps pom pomade pomelo pommel pomp pomped pompom pomps poms poncho ponds pong pongs ponies
pooch poodle pooled pools poop pooped poops poorer poorly pope popes popgun poplar poplin popped
popper poppy pops popup popups pore pored pores poring porker porky porous portal ported porter
portly ports posed poser posers poses poseur posh posher posing posit posits posse posses posset
possum postal posted poster posts posy potash potent potion potpie pots potted potter potty pouch
pounce pounds poured pourer pours pout pouted pouts pouty pow powder powers powwow pox poxes pram
prams prance prank pranks prat prate prated prater prates prawn prawns prayed prayer prays preach
precis precut preen preens prefab prefix prelim premed prep prepay preppy preps preset presto pretax
prey preyed preys priced prices pricey prick pricks pricy prided prides pried pries priest prig
prigs prim primal primed primer primes primly primo primp primps prints prior priors priory prise
prised prises prism prisms prison prissy privet privy prized prizes pro probe probed prober probes
prod prods prof profit profs prolix prom promo promos prompt proms prone proner prong prongs pronto
proof proofs prop propel proper props pros prose proses prosy proto proton proved proven prover
proves prow prowl prowls prows proxy prude prudes pruned pruner prunes pry prying psalm psalms
pseudo pshaw psi psst psych psyche psycho public pubs puce puck pucker pucks puddle pudge pudges
pudgy pueblo puff puffed puffer puffin puffs puffy pug pugs puke puked pukes puking pulled pullet
pulley pulls pulp pulped pulpit pulps pulpy pulsar pulse pulsed pulses puma pumas pumice pummel
pumped pumps pun punch punchy pundit punier punish punk punks punky punned punnet puns punt punted
punter punts puny pupa pupae pupal pupas pupil pupils puppet puppy pups puree pureed purees purely
purer purest purge purged purges purify purism purist purity purl purled purls purr purred purrs
pursed purser purses pursue purvey pus pushed pusher pushes pushup pushy putrid puts putsch putt
putted putter putts putty pwn pygmy pyjama pylon pylons pyre pyres python
qua quack quacks quad quads quaff quaffs quag quahog quail quails quaint quake quaked quaker quakes
quanta quark quarks quarry quart quarto quarts quartz quasar quash quasi quaver quay quays queasy
queens queer queers quell quells quench query quests queue queued queues quiche quid quids quiets
quill quills quilts quin quince quinoa quint quints quip quips quire quires quirk quirks quirky quit
quite quits quiver quiz quizes quod quoit quoits quorum quota quotas quoted quotes quoth
rabbi rabbis rabble rabid rabies raced raceme racer racers races racial racier racily racing racism
racist racked racket racks racoon racy rad radar radars radial radian radii radios radish radium
radius radix radon radons rads raffia raffle rafted rafter rafts raga ragas ragbag rage raged rages
ragged raging raglan ragout rags ragtag rah raided raider raids railed rails rained rains raised
raiser raises raisin raja rajah rajahs rajas raked raker rakers rakes raking rakish rally ramble
ramen ramens ramify ramjet rammed ramped ramps ramrod rams rancid rancor rand random rands randy
rang ranged ranger ranges rangy ranked ranker rankle rankly ranks ransom rant ranted ranter rants
rap rapid rapids rapier rapine rapped rapper raps rapt raptly raptor rarefy rarely rarer rarest
raring rarity rascal rase rash rasher rashes rashly rasp rasped rasps raspy raster rated rater
raters rates ratify rating ratio ration ratios rats rattan ratted ratter ratty ravage rave raved
ravel ravels ravens raves ravine raving ravish rawer rawest rawly rayon rayons rays raze razed razes
razing razor razors razz reacts reads realer realm realms reals realty ream reamed reamer reams reap
reaped reaper reaps rear reared rearm rearms rears rebar rebars rebate rebel rebels rebind reboot
reborn rebuff rebuke rebus rebut rebuts rec recall recant recap recaps recast recede recent recess
recipe recite reckon recoil recon recoup recs rector rectum recur recurs redact redden redder redeem
redial redid redly redo redoes redone redos redox redraw redrew reds redux reeds reedy reefed reefer
reefs reek reeked reeks reeled reels reeve reeves ref refer refers refill refine refit refits reflex
reflow reflux refold reform refry refs refuel refuge refund refute regain regal regale regard regent
reggae regime region regret regrew regrow rehab rehabs rehash reheat rehire reign reigns rein reined
reins reject rejoin relaid relay relays relent relet relic relics relied relief relies relish relit
relive reload rely remade remake remand remap remark remedy remelt remiss remit remits remix remold
remote renal rename rend render rends renege renew renews rennet renown rental rented renter rents
reopen reorg rep repack repaid repast repay repays repeal repel repels repent repine replay repose
repost reps repute reran reread rerig rerun reruns resale resat resave reseal reseat reseed resell
resend resent reset resets reside resign resin resins resist resit resize resold resole resort
rested rests resume retail retain retake retch retell retest retie retied retina retold retook
retool retort retro retros retry retype reuse reused reuses rev revamp revel revels reverb revere
revert review revile revise revive revoke revolt revs revue revues revved rewind rewire reword
rework rewrap rhea rheas rhesus rheum rheumy rhino rhinos rho rhyme rhymed rhymer rhymes rhythm rial
rials ribald ribbed ribs rices richer riches richly rick ricks rid ridden riders rides ridged ridges
riding rids riel rife rifer rifest riff riffed riffle riffs rifle rifled rifles rift rifted rifts
rig rigged rigger rights rigid rigor rigors rigour rigs rile riled riles riling rill rills rime
rimed rimes riming rimmed rims rind rinds ringed ringer rings rink rinks rinsed rinses riot rioted
rioter riots ripely ripen ripens riper ripest ripoff ripped ripper ripply rips risen riser risers
rises rising risked risks risky risque rite rites ritual ritzy rival rivals rive rived riven rivers
rives rivet rivets riving roadie roads roamed roamer roams roan roans roared roarer roars roasts
robbed robber robed robes robing robins robots robs robust roc rocked rocker rocks rococo rocs
rodent rodeo rodeos rods roe roes roger rogers rogue rogues roil roiled roils roles rolled roller
rolls roman romp romped romper romps rondo rondos rood roods roofed roofer roofs rook rooked rookie
rooks roomed roomer roomie rooms roomy roost roosts rooted rooter roots roped roper ropers ropes
ropier roping ropy rosary roses rosier rosily rosin rosins roster rosy rota rotary rotas rotate rote
rotes rotor rotors rots rotted rotten rotter rotund rouble roue roues rouge rouged rouges roughs
rounds rouse roused rouses rout routed router routes routs roux rove roved rover rovers roves roving
rowan rowans rowdy rowed rowel rowels rower rowers rowing rows royals rubbed rubber rubble rube
rubes rubies ruble rubles rubric rubs ruby ruck rucked rucks ruckus rudder ruddy rudely ruder rudest
rue rued rueful rues ruff ruffle ruffs rugby rugged rugs ruined ruing ruins ruled rulers rules
ruling rum rumba rumbas rumble rummy rumor rumors rumour rump rumple rumps rumpus rums rune runes
rung rungs runic runnel runner runny runoff runs runt runts runty runway rupee rupees rural ruse
ruses rushed rusher rushes rusk rusks russet rusted rustic rusts rut ruts rutted rutty rye ryes
saber sabers sable sables sabot sabots sabre sabres sac sachet sacked sacks sacral sacred sacrum
sacs sadden sadder sadist sadly safari safely safer safes safest safety sag saga sagas sagely sager
sages sagest sagged saggy sago sagos sags sahib sahibs sailed sails saint saints saith sake sakes
salaam salads salami salary sales saline saliva sallow sally salmon salon salons saloon salsa salsas
salted salter salts salute salve salved salver salves salvo salvos samba sambas samosa sampan sandal
sanded sander sands sane sanely saner sanest sanity sans sap sapped sapper sappy saps sarge sarges
sari saris sarong sash sashay sashes sass sassed sasses sassy satay satays sate sated sateen sates
satin sating satins satiny satire satrap satyr satyrs sauced saucer sauces saucy sauna saunas saute
sauted sautes savage savant saved saver savers saves saving savior savor savors savory savour savvy
sawed sawer sawers sawfly sawing sawn saws sawyer sax saxes sayer sayers saying says scab scabby
scabs scad scads scalar scald scalds scaled scales scalp scalps scaly scam scamp scampi scamps scams
scans scant scants scanty scar scarab scarce scared scares scarfs scarp scarps scars scary scat
scathe scats scenes scenic scents schema scheme schism schlep schuss schwa schwas scion scions scoff
scoffs scold scolds sconce scone scones scoops scoot scoots scope scoped scopes scorch scored scorer
scores scorn scorns scotch scour scours scouts scow scowl scowls scows scrag scrags scram scrams
scrap scraps scrawl scree screed screes screw screws screwy scribe scrim scrimp scrims scrip scrips
script scrod scroll scrubs scruff scrum scrums scry scuba scubas scud scuds scuff scuffs scull
sculls sculpt scum scummy scums scurf scurry scurvy scuzzy scythe seabed sealed sealer seals seaman
seamed seamen seams seamy seance sear seared sears seas seated seater seats seaway sec secant secede
secs sect sector sects secure sedan sedans sedate sedge sedged sedges seduce sedum sedums seeded
seeder seeds seedy seeing seeker seeks seemed seemly seems seen seep seeped seeps seer seers sees
seesaw seethe segue segued segues seine seines seize seized seizes seldom self selfie seller sells
selves semi semis senate sender sends senile senior senor senora senors sensed sensei senses sensor
sentry sepal sepals sepia sepias sepsis septet septic sequel sequin serape seraph sere serene serf
serfs serge serges serial series serif serifs sermon serous serum serums serval served server serves
servo servos sesame sets settee setter setup setups sevens sever severe severs sew sewage sewed
sewer sewers sewing sewn sews sex sexed sexes sexier sexism sexist sextet sexton sexy shabby shack
shacks shad shaded shades shads shady shaft shafts shag shaggy shags shah shahs shaken shaker shakes
shaky shale shaled shales shalt sham shaman shame shamed shames shams shandy shank shanks shanty
shaped shaper shapes shard shards shared sharer shares sharks sharps shaved shaven shaver shaves
shawl shawls shay shays sheaf sheafs shear shears sheath sheave sheds sheen sheens sheer sheers
sheets sheik sheikh sheiks shekel shells shelve sherpa sherry shew shied shier shies shiest shifts
shifty shill shills shim shimmy shims shined shiner shines shinny shins ships shire shires shirk
shirks shirts shirty shiv shivs shoal shoals shoat shoats shocks shod shoddy shoed shoes shoo shooed
shoos shoots shops shored shores shorn shorts shots should shouts shove shoved shoves showed shows
showy shrank shred shreds shrew shrewd shrews shriek shrift shrike shrill shrimp shrine shrink
shroud shrub shrubs shrug shrugs shrunk shtick shuck shucks shun shuns shunt shunts shush shuts
shyer shying shyly sib sibs sibyl sibyls sic sicken sicker sickle sickly sics sided sides siding
sidle sidled sidles siege sieged sieges sienna sierra siesta sieve sieved sieves sift sifted sifter
sifts sighed sighs sights sigil sigils sigma sigmas signed signer signet signs silage silica silken
silks silky sill sills silo silos silt silted silts silty silvan sim simian simile simmer simper
simply sims sin sine sines sinew sinews sinewy sinful singe singed singes singly sings sinker sinks
sinned sinner sins sinus siphon sipped sipper sips sir sire sired siren sirens sires siring sirs sis
sisal sisals sises sissy sitar sitars sitcom sited sites siting sits sitter sixes sixth sixths sixty
sized sizer sizers sizes sizing sizzle skald skalds skated skater skates skeet skeets skein skeins
skew skewed skewer skews skibob skid skids skied skier skiers skies skiff skiffs skiing skills skim
skimp skimps skimpy skims skink skinks skinny skins skint skips skirts skis skit skits skive skived
skives skol skua skuas skulk skulks skull skulls skunk skunks skycap skyway slab slabs slack slacks
slag slags slain slake slaked slakes slalom slams slang slangs slangy slant slants slaps slash slat
slated slater slates slats slave slaved slaver slaves slaw slaws slay slayer slays sleaze sleazy
sledge sleds sleek sleeks sleeps sleet sleets sleety sleigh sleuth slew slewed slews sliced slicer
slices slick slicks slid slider slides slier sliest slight slime slimed slimes slimly slims slimy
sling slings slink slinks slinky slippy slips slit slits sliver slob slobs sloe sloes slog slogan
slogs sloop sloops slop sloped slopes sloppy slops slosh sloth sloths slots slouch slough sloven
slowed slower slows sludge sludgy slue slugs sluice slum slummy slump slumps slums slung slunk slur
slurp slurps slurry slurs slush slushy sly slyer slyly smack smacks smalls smarmy smarts smear
smears smeary smells smelly smelt smelts smidge smiled smiles smiley smirch smirk smirks smite
smites smith smiths smithy smock smocks smog smoggy smoked smoker smokes smoky smooch smote smudge
smudgy smug smugly snacks snag snaggy snags snails snaked snakes snaky snappy snaps snare snared
snares snarf snarfs snark snarky snarl snarls snarly snatch snazzy sneaks sneaky sneer sneers sneezy
snick snicks snide snider sniff sniffs sniffy snip snipe sniped sniper snipes snippy snips snit
snitch snits snivel snob snobby snobs snog snogs snook snooks snoop snoops snoopy snoot snoots
snooty snooze snored snorer snores snort snorts snot snotty snout snouts snowed snows snub snubs
snuck snuff snuffs snug snugly snugs soaked soaker soaks soaped soaps soapy soared soars sob sobbed
sober sobers sobs soccer social socked socket socks sod sodas sodded sodden sodium sods sofas soften
softer softie softly softy soggy soiled soils soiree solace solar solder soled solely solemn soles
solids soling solo soloed solos solute solved solver solves somber sombre sonar sonars sonata songs
sonic sonnet sonny sons sooner soot sooth soothe soots sooty sop sopped soppy sops sorbet sordid
sorely sorer sores sorest sorrel sorrow sorta sorted sorter sortie sorts sot sots sou sough soughs
sought souk souls sounds soups soupy source soured sourer sourly sours soviet sow sowed sower sowers
sowing sown sows soy soya spa spaced spacer spaces spacey spacy spade spaded spades spake spam spams
span spank spanks spans spar spared sparer spares sparks sparky spars sparse spas spasm spasms spat
spate spates spathe spats spavin spawn spawns spay spayed spays speaks spears spec specie speck
specks specs sped speech speeds speedy spells spelt spelts spends spew spewed spews sphere sphinx
spiced spices spicy spied spiel spiels spies spiff spiffs spiffy spigot spiked spikes spiky spills
spilt spinal spines spinet spins spiny spiral spire spired spires spit spite spited spites spits
spiv spivs splat splats splay splays spleen splice spline splint split splits splosh spoils spoilt
spoken spokes spongy spoof spoofs spook spooks spooky spool spools spoons spoor spore spores sports
sporty spots spotty spouse spout spouts sprain sprang sprat sprats sprawl sprays spree sprees sprier
sprig sprigs sprite spritz sprog spruce sprue sprues sprung spry spryly spud spuds spume spumes spun
spunk spunky spur spurn spurns spurs spurt spurts sputum spying squab squabs squad squads squall
squat squats squawk squeak squeal squib squibs squid squids squint squire squirm squirt squish stab
stably stabs stacks stadia staff staffs stag staged stager stages stagey stags staid stains stairs
staked stakes stalag staler stalks stall stalls stamen stamps stance stanch stands stank stanza
staple starch stared stares stark starry stars starts starve stash stasis stat stated states static
stats status stave staved staves stayed stayer stays stead steads steaks steals steams steamy steed
steeds steels steely steeps steers stein steins stela stelae stelas stems stench steno stent stents
steppe steps stereo sterns stet stew stewed stews sticks sticky sties stiffs stifle stigma stile stiles stills
stilt stilts stings stingy stink stinks stinky stint stints stirs stitch stoa stoat stoats stock
stocks stocky stodge stodgy stoic stoics stoke stoked stoker stokes stolen stoles stolid stomp
stomps stoned stoner stones stony stooge stools stoop stoops stops stored stores storey storks
storms stout stouts stoves stow stowed stows strafe strain strait strand straps strata straws stray
strays streak strep stress strew strewn strews stria strias strict stride strife strike strips
stripy strive strobe strode stroke strop strops strove struck strum strums strung strut struts stub
stubby stubs stucco stuck stud studio studs stuff stuffs stuffy stump stumps stumpy stun stung stunk
stuns stunt stunts stupa stupas stupid stupor sturdy sty stye styes style styled styler styles
stylus stymie suave suaver sub subbed subdue sublet submit suborn subpar subs subset subtle subtly
suburb subway succor suck sucked sucker suckle sucks sucre sucres suds sudsy sue sued suede suer
sues suet suffer suffix sugars sugary suing suite suited suites suitor suits sulfa sulfas sulfur
sulk sulked sulks sulky sullen sully sultan sultry sumac sumacs summed summit summon sumo sump sumps
sums sunbed sundae sunder sundry sunhat sunken sunlit sunned suns suntan sup superb supers supine
supped supple supra sups surely surer surest surety surfed surfer surfs surged surges surly surrey
surtax survey sushi sushis sussed sutra sutras suture svelte swab swabs swag swage swages swags
swain swains swale swales swami swamis swamps swampy swank swanky swans swaps sward swards swarms
swart swash swat swatch swath swathe swaths swats swayed sways swear swears sweat sweats sweaty
swede swedes sweeps sweets swell swells swerve swifts swig swigs swill swills swims swine swines
swings swipe swiped swipes swirls swish swivel swoon swoons swoop swoops swoosh swords swore sworn
swot swots swung sylph sylphs sylvan symbol sync synced syncs synod synods syntax synth synths
syphon syrup syrups syrupy system syzygy
tab tabbed tabby tabla tabled tables taboo taboos tabor tabors tabs tacit tack tacked tacks tacky
taco tacos tact tactic tacts tad tads taffy tagged tagger tags tahini taiga taigas tailed tails
taint taints taken taker takers takes taking talc talcs talcum talent tales talked talker talks
taller tallow tally talon talons tam tamale tamed tamely tamer tamers tames tamest taming tamp
tamped tamper tampon tamps tams tandem tang tangly tango tangos tangs tangy tanked tanker tanks
tanned tanner tannin tans tansy tao tapas taped taper tapers tapes taping tapir tapirs tapped tapper
tappet taps tar tardy tare tares target tariff tarmac tarn tarns taro taros tarot tarots tarp tarpon
tarps tarred tarry tars tarsal tarsus tart tartan tartar tarter tartly tarts tarty taser tasers
tasked tasks tassel tasted taster tastes tasty tat tatami tater taters tats tatter tattle tattoo
tatty tau taught taunt taunts taupe taupes taut tauten tauter tautly tavern tawdry tawny tax taxed
taxer taxers taxes taxi taxied taxing taxis taxman taxmen teacup teak teaks teal teals teamed teams
teapot teared tears teary teas teased teasel teaser teases teat teats tech teches techie techno
techy teddy tedium tee teed teeing teem teemed teems teen teens teensy teeny teepee tees teeter
teethe tele telex teller tells telly temp temper tempo tempos temps tempt tempts tenant tended
tendon tends tenet tenets tenner tennis tenon tenons tenor tenors tenpin tens tense tensed tenser
tenses tensor tented tenth tenths tents tenure tepee tepees tepid termly terms tern terns terra
terror terry terse terser tested tester tests testy tetchy tether tetra tetras texted texts thane
thanes thanks thatch thaw thawed thaws thee theft thefts theirs theism theist theme themed themes
thence theory theses thesis theta thetas thew thews thieve thigh thighs thine things thingy thinks
thinly thins thirds thirst tho thong thongs thorax thorns thorny thou though thrall thrash threat
threes thresh thrice thrift thrill thrive thro throb throbs throe throes throne throng throve thrown
throws thru thrum thrums thrush thrust thud thuds thug thugs thumbs thump thumps thus thwack thwart
thy thyme thymes thymus tiara tiaras tibia tibias tic ticked ticker ticks tics tidal tidbit tiddly
tided tides tidied tidier tidies tidily tiding tied tiepin tier tiered tiers ties tiff tiffin tiffs
tigers tights tike tikes tiki tikis til tilde tildes tiled tiler tilers tiles tiling till tilled
tiller tills tilted tilts timbre timed timely timers times timid timing tinder tine tines ting tinge
tinged tinges tingle tingly tings tinier tinker tinkle tinkly tinned tinny tins tinsel tint tinted
tints tipoff tipped tipper tippet tipple tips tipsy tiptoe tiptop tirade tired tires tiring tis
tissue titbit tithe tithed tithes titled titles titter tittle tizzy toads toady toasts toasty tock
tocks tocsin todays toddle toddy toecap toed toeing toes toff toffee toffs tofu tofus tog toga togas
togged toggle togs toil toiled toiler toilet toils toke toked token tokens tokes toking toll tolled
tolls tom tomb tomboy tombs tomcat tome tomes toms tomtit tonal toned toner toners tones tong tongs
tongue tonic tonics toning tonne tonnes tons tonsil tony tooled tools toot tooted tooths toothy
tootle toots topaz tope toped toper topers topes topic topics toping topped topper topple tops toque
toques tor torpid torpor torque torrid tors torso torsos tort torte tortes torts torus tossed tosser
tosses tossup tot totals tote toted totem totems totes toting tots totted totter toucan touche
touchy toughs toupee toured tours tousle tout touted touts tow toward towed towels towers towhee
towing townie towns tows toxic toxin toxins toyed toying toys traced tracer traces tracks tract
tracts traded trader trades tragic trails trains traits tram tramp tramps trams trance traps trash
trashy trauma trawl trawls trays tread treads treats treaty treble treed trees trek treks tremor
trench trend trends trendy tret trews trey treys triad triads triage trial trials tribal tribes
trice trices tricks tricky tricot tried tries trifle trig trike trikes trilby trill trills trimly
trims trio trios tripe tripes triple triply tripod trips trite triter triune trivet trivia trod
troika troll trolls tromp tromps troop troops trope tropes trophy tropic trot troth troths trots
trough troupe trouts trove troves trowel troy truant truce truces trucks trudge trued truer trues
truest trug trugs truism truly trump trumps trunks truss trusts trusty truths trying tryout tsar
tsars tsetse tsk tuba tubal tubas tubby tubed tuber tubers tubes tubful tubing tubs tubule tucked
tucker tucks tuffet tuft tufted tufts tufty tugged tugs tule tulips tulle tulles tum tummy tumor
tumors tumour tums tumult tun tuna tunas tundra tuned tuner tuners tunes tuneup tunic tunics tuning
tuns tuple tuples turban turbid turbo turbos turbot tureen turf turfed turfs turfy turgid turkey
turned turner turnip turns turret turves tush tushes tusk tusked tusker tusks tussle tut tutor
tutors tuts tutu tutus tux tuxedo tuxes twang twangs twangy twas tweak tweaks twee tweedy tween
tweet tweets tweeze twerk twerks twerp twerps twice twiggy twigs twilit twill twills twine twined
twines twinge twins twirls twirly twists twisty twit twitch twits twixt twos tycoon tying tyke tykes
typed typer types typhus typify typing typist typo typos tyrant tyre tyres tyro tyros
udder udders udon ugh uglier ugly uke ukes ulcer ulcers ullage ulna ulnar ulnas ulster ultra umami
umber umbers umbra umbras umlaut ump umpire umps unable unarm unarms unbar unbars unbend unbent
unbid unbind unbolt unborn unbox uncap uncaps uncial unclad uncles unclip unclog uncoil uncool
uncork uncurl uncut undead undid undies undo undoes undone undos undue unduly unease uneasy uneven
unfair unfed unfit unfix unfurl ungual unhand unholy unhook unhurt unify union unions unique unisex
unison united unites units unity unjust unkind unlace unless unlike unlink unlit unload unmade
unmake unman unmask unmet unmute unpack unpaid unpeg unpick unpin unpins unplug unread unreal unreel
unrest unripe unroll unruly unsafe unsaid unsay unseal unseat unseen unsent unset unshod unsnap
unsold unstop unsung unsure untidy untie untied unties unto untold untrue unused unveil unwary unwed
unwell unwind unwise unworn unwrap unyoke unzip unzips upbeat update updo upend upends upheld uphill
uphold upkeep upland uplift uplink upload upmost upped upper uppers uppity uprear uprise uproar
uproot ups upset upsets upshot upside uptake uptick uptime uptown upturn upvote upward upwind urban
urbane urchin urea ureas ureter urge urged urgent urges urging urinal urine urines urn urns ursine
usable usage usages used useful user users uses usher ushers using usurer usurp usurps usury uteri
uterus utmost utopia utter utters uvula uvulas
vac vacant vacate vacs vacua vacuum vagary vague vaguer vagus vail vain vainer vainly vale vales
valet valets valid valise valor valors valour valued valuer values valve valves vamp vamped vamps
vandal vane vanes vanity vans vape vaped vaper vapes vapid vaping vapor vapors vapour varied varies
varlet vary vas vases vassal vaster vastly vasty vat vats vatted vault vaults vaunt vaunts veal
veals vector veep veeps veer veered veers veg vegan vegans veggie veil veiled veils vein veined
veins veiny velcro veld veldt veldts vellum velour velvet venal vend vended vendor vends veneer
venial venom venoms venous vent vented vents venue venues verb verbal verbs verge verged verger
verges verify verily verity vermin vernal versed verses verso versos versus vertex verve verves
vesper vessel vestal vested vestry vests vetch veto vetoed vetoes vets vetted vex vexed vexes vexing
via viable vial vials viand vibe vibes vicar vicars vice vices victim victor vicuna video videos vie
vied vies viewed viewer views vigil vigils vigor vigors vigour viking vile vilely viler vilest
vilify villas vim vims vines vinous vinyl vinyls viol viola violas violet viols viper vipers virago
viral vireo vireos virgin virile virtue virus visa visage visas viscid vise vises vision visits
visor visors vista vistas visual vita vital vitals viva vivace vivas vive vivid vivify vixen vixens
vizier vizor vizors vlog vlogs vocal vocals vodka vodkas vogue vogues voiced voices void voided
voids voila voile voiles vole voles volley volt volts volume volute vomit vomits voodoo vortex
votary voted voter voters votes voting votive vouch vow vowed vowel vowels vowing vows vroom vrooms
vulgar vying
wack wacky wad wadded waddle waded wader waders wades wadi wading wadis wads wafer wafers waffle
waft wafted wafts wage waged wager wagers wages wagged waggle waging wagons wags wahine wahoo waif
waifs wail wailed wailer wails wain wains waists waited waits waive waived waiver waives waked waken
wakens wakes wakeup waking wale wales walked walker walks walkup wallah walled wallop wallow walls
walrus waltz wampum wan wands wane waned wanes wangle waning wanly wanna wanner wanted wanton wants
wapiti warble ward warded warden warder wards ware wares warier warily warmed warmer warmly warms
warmth warmup warned warns warped warps warred warren wars wart warts warty wary wasabi washed
washer washes washy wasps waspy wast wasted waster wastes waters watery watt wattle watts waved
waver wavers waves wavier waving wavy waxed waxen waxes waxier waxing waxy waylay ways weaken weaker
weakly weal weald wealds weals wealth wean weaned weans weapon wearer wears weary weasel weave
weaved weaver weaves webbed webcam webs wed wedded wedge wedged wedges weds wee weeded weeder weeds
weedy weekly weeks weenie weeny weep weeper weeps weepy weevil weft wefts weighs weight weir weird
weirdo weirs welch weld welded welder welds welkin welled wells welly welt welted welter welts wen
wend wended wends wens wept wests wether wetly wets wetted wetter whack whacks whacky whaled whaler
whales wham whammy whams whap whaps wharf wharfs wheal wheals wheats whee wheels wheeze wheezy whelk
whelks whelm whelp whelps whence wherry whet whets whew whey wheys whiff whiffs whiled whiler whiles
whilst whim whims whimsy whine whined whiner whines whinge whinny whiny whips whir whirls whirr
whirs whisk whisks whisky whist whists whit whiten whiter whites whits whiz whizes whizz whoa wholes wholly
whom whomp whomps whoop whoops whoosh whop whops whorl whorls whose whup whys wick wicked wicker
wicket wicks widely widen widens wider widest widget widow widows width widths wield wields wiener
wifely wifey wigeon wigged wiggle wiggly wight wights wigs wigwag wigwam wiki wikis wilco wilder
wildly wilds wile wiles wilful wilier willed willow wills wilt wilted wilts wily wimp wimple wimps
wimpy wince winced winces winch winded winder winds windup wined winery wines winey winged winger
wings wining winked winker winkle winks winnow wino winos wins wintry wiped wiper wipers wipes
wiping wired wires wirier wiring wiry wisdom wisely wiser wisest wished wisher wishes wisp wisps
wispy wit withal wither within wits witty wive wived wives wiving wiz wizen woad wobbly woe woeful
woes wok woken wokens woks wold wolds wolfed wolfs wolves wombat women wonk wonks wonky wont wonted
wonton wonts woo woods woodsy woody wooed wooer woof woofed woofer woofs wooing woolen woolly wools
wooly woos woozy worded words wordy worked worker works worlds wormed worms wormy worse worsen worst
worsts worthy wot wound wounds wove woven wow wows wrack wracks wraith wraps wrasse wrath wreak
wreaks wreath wrecks wren wrench wrens wrest wrests wretch wrier wriest wright wring wrings wrists
writ writes writhe writs wrong wrongs wroth wrung wry wryly wye wyvern
xenon xenons
yacht yachts yahoo yahoos yak yakked yaks yammer yams yang yangs yank yanked yanks yap yapped yappy
yaps yards yarned yarns yarrow yaw yawl yawls yawned yawns yaws yay yea yeah yearly yearn yearns
years yeas yeast yeasts yeasty yech yelled yells yelp yelped yelps yen yenned yens yenta yentas
yeoman yeomen yep yeses yeti yetis yew yews yields yikes yin yip yipped yippee yips yob yobs yodel
yodels yoga yogi yogic yogis yogurt yoke yoked yokel yokels yokes yoking yolk yolks yolky yon yonder
yore yours youth youths yowl yowled yowls yuan yucca yuccas yuck yucky yuk yule yum yummy yup yuppie
yurt yurts
zag zagged zags zander zanier zanily zany zap zapped zapper zappy zaps zeal zealot zebras zed zeds
zee zees zen zenith zephyr zeroed zeroes zeros zeroth zest zested zests zesty zeta zetas zig zigged
zigs zigzag zilch zinc zing zinged zinger zings zingy zinnia zipped zipper zippy zips zircon zit
zither ziti zits zodiac zombie zonal zoned zones zoning zonk zonked zonks zoomed zooms zoos zounds
zygote
