abbey abdomen ability academic academy accent accident accordion ace acid acorn acre acrobat action
activity actor actress addict addition adjective admiral adult advantage adventure adverb advert
affair afternoon agency agenda agent agreement airbag airline airport aisle album alcove ale
algorithm alien alley alligator almanac almond alpaca alphabet altar amateur ambassador ambulance
amoeba amp amplifier anaconda anagram analogy ancestor anchovy anecdote angel angle animal ankle ant
anteater antelope antenna anthem antique antler anvil apartment ape apology app apple apricot apron
arc arcade arch archer architect archive area arena argument arm armada armadillo armchair armpit
army arpeggio array arrow art artichoke article artist ash asteroid astronaut athlete atlas atom
attic attitude auction audience aunt author autumn avalanche avenue avocado axe axle
babe baboon baby bachelor backache backbeat backbone backdrop background backlog backpack backside
backyard baddie badge bagel bagpipe baguette baker bakery balcony bale ball ballad ballerina ballet
balloon ballot banana band bandana bandit bandleader bandstand bandwagon banger bangle banjo banker
banner banquet barbarian barbecue barber barcode bard barmaid barn barnacle baron barracuda barrel
barricade barrier baseball basement basin basket bass bassist bassoon batch bath bathrobe bathroom
bathtub baton battery bauble bay bazaar beach beacon bead beagle beak beaker bean beanbag beard
beast beauty beaver bedbug bedpan bedpost bedroom bedsheet bedspread bee beech beefcake beehive
beekeeper beer beet beetle beggar beginner behavior belief bell belly belt bench beret berry
beverage bib bicycle bike biker bill billboard bin biography birch bird birdbath birdcage birth
birthday biscuit bishop bit blackberry blackbird blackboard blackhead bladder blade blanket blazer
blender blimp blister blizzard blob blockade blockage blockhead blog blogger blouse blueberry
bluebird boar boat bobcat bobsled body bodyguard bog boiler bone bonehead bonfire bongo bonnet bonus
booger bookcase boomerang boot booth border bottom boulder boundary bouquet boxer boy bracelet
bracket brain branch brat bread breadcrumb breakfast breath breeze brewery brick bride bridge
briefcase brigade brook broom broth brother brow brownie browser buccaneer buck bucket bud buddy
budget budgie buffet buffoon bugbear buggy bugle builder building bulb bull bulldog bulldozer bullet
bullfrog bumblebee bumper bun bunch bungalow bunk bunker bunny burden burger burglar burrito bus
bush business butcher butler butterfly button buyer buzzard buzzer byte
cab cabana cabaret cabbage cabbie cabin cabinet cable caboose cache cadaver caddy cadence cadet cafe
cafeteria cage cake calculator calendar caller camel cameo camera campaign camper campfire
campground can canal canary candidate candle candlestick candy cane cannon canoe canopy canteen
canvas canyon cape caper capital capsule captain car carafe caramel caravan carcass card cardholder
cardigan cardinal career caretaker carnival carol carpenter carpet carriage carrot cart carton
cartoon cartridge case cashew cashier casino cask casserole cassette castle cat catacomb catalog
catapult category caterpillar cathedral cauldron cauliflower cave cavern cedar ceiling cell cellar
cello cemetery cent centaur center centipede centre century cereal ceremony certificate chair
chamber chameleon champ champion chance chandelier channel chap chapel chapter character charade
charger chariot charity chart cheek cheerleader cheese cheeseburger cheesecake cheetah chef chemical
chemist cherry cherub chessboard chest chestnut chick chickadee chicken chickpea chief chimney chimp
chimpanzee chin chipmunk chocolate choice choir chord chore chorus chum chunk church cicada cider
cigar cinema circuit circus citadel citizen city clam clan clarinet class classic classroom clause
clef clerk client cliff climate clipboard cloak clock closet cloth cloud clover clown club clue coal
coast cob cobbler cobblestone cobra cobweb cockroach cocktail coconut cocoon code codger coffee
coffin coin cola collage collar colleague collection college colony column comeback comedian comedy
comet comic comma committee community company compass component composer compound computer comrade
concept concert condition condor cone conference container contest context continent contract
conversation cooker cookie cop cord core cork corner corridor costume cot cottage couch council
counter country county couple coupon course court cousin cove cow coward cowbell cowboy coyote crab
cracker cradle crag crane crate crater crayon cream creation creature creek crescendo crest crew
crib cricket crime criminal critic crocodile croissant crook crop crouton crow crowbar crumb crumpet
crusade crust crutch crystal cub cube cubicle cuckoo cucumber cue cuff culture cup cupboard cupcake
curb curd curfew current curry curtain cushion custard custom customer cyborg cyclone cylinder
cymbal
dab dabbler dachshund dad daddy daffodil dagger dairy daisy dam dame damsel dancer dandelion danger
daredevil darling dart dashboard database daughter dawn day daybed daydream deacon deadbeat deadline
deadlock dealer death debacle debt debut decade decagon decal decanter decibel decimal decision deck
deckchair decoy deed defect defence defender defense degree delegate deli delicacy demo demon den
dentist department depth deputy desert designer desk dessert detail detective detour device devil
diagram diameter diamond diaper diary dictionary diet difference digger digit dime dimple diner
dingbat dinghy dinner dinosaur diploma direction director dirge disaster disc disco disease dish
disk distance ditch diva diver division doctor document dodo doe dog doghouse doll dollar dolphin
dome donkey donut doodad door doorbell doorknob doormat doorway dose doughnut dove dozen dragon
dragonfly drake drama drawback drawbridge drawer dreamer dresser driver drug drummer drumstick
duchess duckling dud dude duel duet duke dumbbell dummy dumpling dune dungeon duty duvet dynamo
eagle ear earache earbud eardrum earl earlobe earplug earring earthquake earwig earworm easel eclair
eclipse edge edifice edition editor eel effect effigy effort egg eggcup egghead eggplant eggshell
ego elbow elder election element elephant elevator elk elm email ember emblem emerald emergency
emotion emperor empire employee emu encore enemy energy engine engineer enigma entrance entry
envelope epic episode era eraser errand error essay estate evening event exam example exception
experiment expert explorer explosion extension eye eyeball eyebrow eyelash eyelid
fable fabric facade facelift facet fact factor factory fad failure fairy falafel falcon family fan
fanfare fang fantasy farce fare farmer fashion fate father faucet fault favorite fawn feat feather
feature fedora fee feedbag feeder feeling fellow felon female fence fender fern ferret ferry
festival fever fiance fiasco fiber fiddler field fiend fig fighter figure filter fin finale finch
finger fireball firecracker firefly fireplace firework fist fjord flag flake flame flamingo flannel
flashback flask flavor flaw flea fleabag fleck fleece fleet flight flock floor floorboard flower
fluid flute foal foe folder folk food fool football forecast forehead forest fork formula fort
fortune fossil fountain fox fraction fragment fragrance fraud freak freckle freebie freezer fridge
friend frigate fringe frock frog front frost fruit fruitcake fuel fugue funeral funnel fur furnace
future
gable gadabout gadfly gadget gaffe gaggle gala galaxy gale gallery gallon gambler game gander gang
gangster gap garage garden gardener gargoyle garland garment gas gate gauge gazebo gazelle gear
gecko geek geezer gem gender gene general generator genie genius genre gerbil germ geyser gherkin
ghost ghoul giant gibbon gift gig gigabyte giraffe girl glacier glade gladiator gland glass glider
globe glove gnat gnome gnu goal goalie goat goblet goblin god goddess godfather golfer gondola gong
goodbye goof goofball gopher gorge gorilla gourd government gown grace grade grain gram grandad
granddad grandfather grandma grandmother grandpa grandson granny grape grapefruit graph grass
grasshopper grave graveyard greenhouse gremlin grenade greyhound grid griddle griffin grocer grocery
ground group grove grub grudge guardian guest guild guitar guitarist gulf gull gum gumball gumdrop
gun guru gust gut gutter guy gym gymnast
habit hacker haddock hag hair haircut hall hallway halo ham hamburger hammock hamper hamster handbag
handcuff handful handlebar handshake hangar hanger harbor hardback hare harmonica harmony harp hat
hatchback hatchet hawk haystack hazard hazelnut headache headband headboard header headline
headphone heart heartbeat heater heaven hedge hedgehog heel height helicopter helmet helper hen herb
herd hermit heron herring hexagon hiccup highway hiker hill hinge hip hippo history hive hobby
hobgoblin hog hole holiday home honeybee hood hoodie hoop horizon horn hornet horror horse hose
hospital hostage hotdog hotel hound hour house hub hubcap human hunter hurdle hurricane husband hut
hyena hymn
iceberg icebox icecap icicle icon idea ideal identity idiot idol igloo iguana image imp inch
incident income index industry infant ingredient injury ink inn insect instance instrument integer
interface interval interview invader invoice island isle issue item
jackal jackdaw jacket jackhammer jackpot jaguar jail jailbird janitor jar jaw jay jeep jelly
jellybean jersey jester jet jewel jig jigsaw job jockey joint joker journal journey joy jug juggler
juice jukebox jumper jungle jury
kangaroo kayak kazoo kebab keeper keg kennel kernel kettle key keyboard keycard keyhole keyword kid
kidney kilt king kingdom kiosk kit kitchen kite kitten kitty kiwi knee kneecap knight knob knot
knuckle koala
lab label lace lad ladder ladle lady ladybird ladybug lagoon lair lake lamb lamp lampshade lance
landlady landlord landmark landscape lane language lantern lap laptop lark lasagna laser law lawn
lawyer layer leader leaflet league ledge ledger leech leek leg legacy legend lemon lemur length lens
lentil leopard leotard lesson letter lettuce level lever liar library license lid lifeboat lifeguard
lifetime lighthouse lilac lily limb lime limerick line lion lip liquid lizard llama lobby lobster
local locker locket loft log logo lollipop lord lorry loser loss lot lotion lottery lover lullaby
lumberjack lump lunch lunchbox lung lute lyric
macaroon macaw mace machine mackerel madam magazine maggot magician magnet magpie maid maiden
mailbag mailbox major maker male mall mallard mallet mama mammal mammoth manager manatee mandolin
mane maniac manner manor mansion maple maraca marathon marble mare margin marigold marker market
marriage marsh marshmallow mascot mask mass mast master mat mate material mattress mayor maze meadow
meal meat meatball mechanic mechanism medal medic medicine medley meerkat meeting megabyte megaphone
megastar melody melon member memo memory menu merchant meringue mermaid message messenger metal
meteor meter method metronome microbe microphone microwave midge mile milkshake mill million miner
mineral minnow minor mint minute miracle mirage mirror missile mission mist mistake mitten mixture
moat mob mode model module mole molecule mom moment mongoose monk monkey monocle monster month mood
moon moped mosque motel moth mother motor motorbike mound mountain moustache mouth movie muffin mug
mule mullet mum mummy muscle museum mushroom musical musician mussel mustache mystery myth
nacho nanny napkin narwhal nation navy neck necklace nectarine needle neighbor nephew nerd nerve
nest net network newbie newspaper newt nickel nickname niece night nightcap nightgown nightingale
nightmare ninja noise nomad noodle nook nose nostril notebook noun novel nozzle nugget number nun
nurse nut
oaf oak oar oat oatcake oath oboe obstacle occasion ocean octagon octave octopus oddball offence
offense office officer official ogre oil olive omelet omen onion opera operation operator opinion
option oracle orange orb orca orchard orchestra orchid organ origin ostrich otter ounce outbreak
outfit outlaw oval oven owl owner oyster
package packet pad paddock padlock page pageant pagoda pail pain painter pair pal palace palm pan
pancake panda pane panel panther pantry papa papaya paper paperback parable parachute paragraph
parakeet parcel parent parrot parsnip part particle partner partridge party passage passenger
passport password pastry path patient patio pattern paw payment pea peach peacock peak peanut pear
pearl peasant pebble pecan pedal pedigree peg pelican pen pencil penguin penny pepper percent
perfume period person pest pet petal phantom phase pheasant photo phrase piano piccolo pickle picnic
picture pie piece pier pig pigeon piggyback piglet pilgrim pill pillar pillow pilot pimple pine
pineapple pint pipe piper piranha pirate pit pitcher pixel pixie pizza placard placebo plague plain
plane planet plank plate platform platypus player playground plum plumber pocket pod podcast poem
poet poison pole policy polka poncho pond pony poodle pool pope poppy porch porcupine port portrait
position possum postcard poster pot potion pouch powder power prairie prank prawn prayer preface
president pretzel price priest prince princess principle printer prison prize problem product
professor profile profit program project proof prophet proposal pub pudding puddle puffin pulse puma
pumpkin pun punk pup pupil puppet puppy purpose purse pyramid python
quail quality quantity quarry quart quarter quarterback quartet queen quest question queue quiche
quill quilt
rabbit raccoon racecar racer racetrack rack racket radar radiator radio radish raft rag ragbag rail
railroad rainbow raincoat raisin ramp ranch range ranger rapper rascal rash raspberry rat ratio
raven ray razor reader realm reason rebel receipt recipe recital recorder rectangle reed reef
referee refuge refugee region relative relic remainder remedy reptile republic resource restaurant
result rhino rhythm rib ribbon ribcage riddle rider ridge riff rifle rim rind rink riot rival river
road roadblock roadie robber robe robin robot rocker rocket rod rodent rodeo rogue role romance roof
rook room rooster root rope rose rosebud route routine rubber ruby rudder ruffian rug ruler rumor
rung runner
sack saddle saddlebag safari saga sage sailboat sailor saint salad salamander salary sale saloon
samba sandal sandbag sandbox sandcastle sandwich sardine satellite sauce saucepan saucer sauna
sausage saxophone scab scabbard scaffold scale scallop scandal scapegoat scar scarab scarecrow scene
scent schedule scheme scholar school science scientist scone scooter scope scorpion scoundrel scout
scrap scrapbook screen scribe script sea seabed seabird seafarer seagull seahorse seam seashell
season seat second secret secretary section sedan seed seesaw selfie senator sensation sense
sentence sequel sequence sergeant serpent servant service session setback sewer shack shade shadow
shaft shark shed sheet shell shepherd sherbet sheriff shield shin shindig ship shirt shoe shoebox
shoelace shore shot shoulder shovel shrub side sideboard sidecar sidewalk sieve sight signal singer
single sir siren sister site situation size skateboard skeleton skill skin skirt skull skunk sky
skyscraper slab slacker sled sledge sleepyhead sleeve sleigh slipper slob slogan slope slot sloth
slug snail snake sneaker snob snorkel snout snowball snowflake soap society sock socket soda sofa
soldier sole solo solution son sonata song songbird sorcerer soul soup source spa space spaceship
spade spaniel sparrow spatula speaker spear speck spectacle spectator speech speedboat sphere spice
spider spike spine spirit sponge spoon sport sprout spud squad square squid squirrel stable stack
stadium staff stag stage stagecoach stair staircase stake stallion standard star starter statement
station statue steak steed steeple stem steward stone stool stork storm story stove stranger
strategy straw strawberry stream street stripe stroke structure student studio stump stunt style
subject submarine substance suburb subway success sugar suitcase suite sultan sum summer summit sun
sunbeam sundae sunflower sunset supper surface surfboard surfer surgeon swamp swan sweater sweet
sword syllable symbol symphony syrup system
tab tabby table tablecloth tablet taco tadpole tail tailgate tailor tale talent tambourine tangerine
tango tank target tart task tavern tax taxi taxicab tea teabag teacake teacher teacup team teapot
teardrop teaspoon teddy teen teenager telegram telephone telescope television temper temple tempo
tenor tent tentacle term termite terrace terrier text theater theme theory thicket thigh thimble
thing thorn thought thousand thread threat throat throne thug thumb tiara ticket tide tiger tile
timer tin title toad toadstool toaster toboggan toddler toe toffee toga toilet token tollgate tomb
ton tone tongue tool toolbox toothache toothbrush top topic topping torch tortoise toucan tourist
towel tower town toy tractor trader tragedy trailer traitor tram trampoline trapeze tray treasure
treaty tree trench trend trial triangle tribe tricycle trifle trio troll trolley trombone troop
trophy truck truffle trumpet trunk truth tub tuba tube tuft tugboat tulip tummy tunnel turban turkey
turnip turtle tusk tutor tutu tuxedo twig twin tyrant
udder ukulele umbrella umpire uncle underdog unicorn unicycle uniform union unit universe university
urchin urn user
vacancy vacation vaccine vagabond valley value valve vampire van vandal variable variation vase
vault vegan vegetable veggie vehicle veil vein vendor veranda verb verdict verse version vessel vest
vet vibe vicar vice victim victory video viking villa village villager villain vine vineyard viola
violet violin viper virtue virus vision visitor vitamin vocal voice volume vowel voyage vulture
wafer waffle wage wagon waist waiter wall wallaby wallet walnut walrus wand war ward warden wardrobe
warehouse warrior wart warthog wasp waterbed waterfall watermelon way weapon weasel web webcam
website wedding weed week weekday weekend weight weirdo well whale wheel wheelbarrow whiff whisker
widget widow width wig wigwam wildcat willow windbag windmill window wine wing winner winter wire
wisecrack witch witness wizard wok wombat wood woodpecker word worker world worm wound wrapper
wreath wren wrench wrinkle wrist writer
xylophone
yacht yak yam yard yarn year yeti yogurt yolk youth
zebra zeppelin zero zipper zodiac zombie zone zoo
