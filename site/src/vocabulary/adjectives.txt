angry
bad baggy bald beady beefy big black bland blank bleak blond bloody blue blunt blurry bold bony
bossy bouncy brainy brave breezy brief bright brisk broad brown bubbly bulky bumpy bushy busy
calm catchy chatty cheap cheeky cheery cheesy chewy chilly chubby chunky clammy classy clean
clear clever close cloudy clumsy coarse cold comfy cool corny cozy crabby crafty craggy cranky crazy
creaky creamy creepy crisp crispy crude cruel crumbly crunchy crusty cuddly curly cute
daffy daft dainty damp dandy dark dead deadly deaf dear deep deft dense dim dingy dirty dizzy dodgy
dotty drab drafty dreamy dreary droopy drowsy dry dull dumb dusty
early easy edgy eerie empty
faint fair fancy fast fat feeble feisty few fierce filthy fine firm fishy fit fizzy flabby flaky
flashy flat flimsy floppy fluffy foamy foggy fond foul frail freaky free fresh friendly frisky
frosty frothy fruity full funky funny furry fussy fuzzy
gassy gaudy geeky gentle giddy glad gloomy glossy glum goofy grand grassy gray greasy great greedy
green grey grim grimy gritty groggy groovy gross grouchy grubby gruff grumpy guilty
hairy handy happy hard hardy harsh hasty hazy healthy hearty heavy hefty high hoarse holy hot huge
humble hungry husky
icy itchy
jazzy jolly juicy jumpy
keen kind
lame lanky large late lazy leafy leaky lean light likely little lively lofty lonely long loose loud
lousy lovely low lucky lumpy
mad mean meaty meek mellow merry messy mighty mild milky misty moist moldy moody mossy muddy muggy
murky mushy
narrow nasty naughty near neat needy nerdy new nice nifty nimble noble noisy nosy nutty
odd oily old
pale perky petty picky pink plain plucky plump polite poor posh pretty prickly proud pudgy puffy
puny pure
quaint queasy quick quiet quirky
rainy rare raw ready red rich ripe risky rocky rosy rough round rowdy rude runny rusty
sad safe saggy salty sandy sane sassy saucy scabby scaly scarce scary scruffy seedy shabby shady
shaggy shaky shallow sharp shiny shoddy short shrill sick silky silly simple skinny slack sleek
sleepy slick slight slim slimy sloppy slow small smart smelly smoky smooth smug snappy snazzy sneaky
snowy snug soapy soft soggy soon sore sorry sour speedy spicy spiffy spiky spongy spooky spotty
squeaky squishy stale steady steamy steep stern sticky stiff stingy stinky stodgy stormy stout
straight strange strict strong stubby stuffy sturdy sulky sunny sure sweaty sweet swift
tacky tall tame tangy tasty tense thick thin thirsty tidy tight tiny tough trendy tricky true tubby
ugly
vague vain vast
wacky warm wavy weak wealthy weary weedy weird wet white wide wild windy wise witty wobbly wonky
woolly worthy
young yucky yummy
zany zesty
