abacus abducted academic accordion acrobat adorable affable airbag alfalfa algebra alpaca anaconda
applauded arcade armadillo asparagus avalanche avocado awkward
babble backache backpack backstage backward bacon bacteria baddie badge badger baffled bagel baggage
baggy bagpipes baguette baked balderdash ballad ballerina bamboozled banana bandage bandwagon
barbarian barbecue barefaced barefoot barnacle barracuda beagle beanbag bearded beaver bedazzled
bedbug bedpan bedraggled beef beefcake beehive beekeeper beetle befuddled begged beige bewildered
birdcage blabbed blackbird bladder blockhead blubber bodyguard bounced bragged breaded breakfast
briefcase bubble buccaneer budgie buffet bulldog bullfrog bumblebee burger burglar
cabaret cabbage caboose cackled cafe caffeine cake camel caravan cardboard cardigan carefree
casserole caterpillar catfish cauldron cauliflower caveman centipede chameleon champagne chandelier
cheddar cheese cheesecake chicken chickpea chocolate cicada clobbered cobweb cockroach codfish
coffee cornflakes cowbell crab crabby cracked crocodile cucumber cuddle cupboard cupcake custard
cyborg
dabbled dachshund daddy daffodil daft damaged danced dandelion dandruff dangled dapper daredevil
dawdled daydream dazzled deadpan deafening debacle decadent decaf deckchair defeated deflated
defrosted deranged detective dodged doghouse doodled doorbell dragged dragon dragonfly dreadful
dribbled duchess duckling dumbbell dungarees dungeon
earache eardrum earwig edible egghead eggnog eggplant electric elegant elephant embarrassed engaged
enraged escaped exploded eyeball
falafel fanfare feather fedora feeble feedback ferret fiddled fidget flabby flamingo flapped fleabag
forbidden frazzled freckled fridge fruitcake fudge
gadget gaggle galactic galloped garage garbage gargled gargoyle garlic gazebo gazelle gecko geese
gerbil gigantic giggled giraffe gladiator gobbled goddess goggles goldfish goofball grandad grandma
grapefruit grubby grumbled guacamole guffawed gurgled
haddock haggis hamburger handbag headache headband hedgehog hobgoblin honeybee
iceberg inedible
jackdaw jellybean juggled
kangaroo kebab kneecap
ladybug lampshade landlady lasagna leapfrog lemonade leotard lettuce lifeguard luggage
macaroni mackerel madcap magical magpie manatee maracas marmalade meatball meatloaf medieval meerkat
mermaid
nibbled nugget
oatcake oddball offbeat offended overfed
pancake parakeet partridge peacock pelican pickled pigheaded pineapple porridge
raccoon ragged rampaged reggae reindeer rhubarb riffraff
sabotage salad salamander sandbag sandwich saucepan sausage scaffold scandal scapegoat scarecrow
scrambled scruffy seafood seagull seaweed serenade shaggy sheriff skateboard skedaddle smuggled
spaghetti squabbled stampede swagger
tadpole taxicab teabag teacake tentacle toboggan toffee truffle
underdog underwear
vagabond vegetable
waddled waffle wallaby wardrobe waterbed wedding wildebeest windbag wobbled
yodeled
zebra zigzagged
