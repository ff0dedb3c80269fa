abandon abase abate abdicate abduct abide abolish abound abridge absorb abuse accede accelerate
accept access accompany accomplish accost account accrue accuse ache achieve acknowledge acquire act
adapt add address adhere adjust admire admit adopt adore adorn advance advertise advise affect
afford age aggravate agitate agree aid ail aim air alarm alert align allege allow alter amaze amble
ambush amend amount amplify amuse analyze anchor anger announce annoy answer apologize appeal appear
applaud apply appoint appreciate approach approve argue arrange arrest arrive ascend ask assemble
assert assign assist assume assure astonish attach attack attempt attend attract audition avenge
avoid await awaken award
babble back backfire badger baffle bag bail bait bake balance bamboozle ban bandage bandy bang
banish bank bar bare bargain barge bark base bash bask baste bat bathe batter battle bawl beach bead
beam beckon bed bedazzle bedevil beep befriend befuddle beg begrudge behave belch believe bellow
belong benefit besiege betray bewilder bicker binge blab blabber blacken blame blare blast blaze
bleach bleat bleep blend bless blind blink bloat block bloom blossom blot bluff blunder blur blurt
blush board boast bob boggle boil bolt bomb bond boo book boom boost bop bore borrow boss bother
bottle bounce bow bowl box brace brag braid brake brand brave brawl bray breach breathe brew bribe
bridge brighten bristle broaden broil brood browse bruise brush bubble buckle budge buff bug bulge
bully bumble bump bundle bungle burgle burn burp burrow bury bust bustle butter buzz
cackle cadge cage calculate call calm camp cancel cap capsize capture care caress carry carve
cascade cash cater cause cease celebrate cement chafe chain chalk challenge change chant charge
charm chase chat chatter cheat check cheep cheer cherish chew chill chime chip chirp choke chomp
chop chuck chuckle chug churn circle claim clamber clamp clang clank clap clash clasp clatter claw
clean clear clench click climb clink clip clobber clog clone close cluck clump clutch clutter coach
coat coax coddle coil collapse collect collide color colour comb combat combine comfort command
commence comment commit compare compete compile complain complete compose compress compute conceal
concede conceive concern conclude concoct conduct confess confide confine confirm confront confuse
conjure connect conquer consider consist console construct consult consume contact contain continue
control convert convince coo cook cool cope copy correct cough count cover cower crab crack crackle
craft cram cramp crank crash crave crawl creak crease create credit cringe croak croon cross crouch
crowd crown cruise crumble crumple crunch crush cry cube cuddle curdle cure curl curse curve cycle
dab dabble damage dampen dance dangle dare darken darn dash date daub dawdle daze dazzle deafen
debase debate debug debunk decamp decay deceive decide decipher deck declare decline decode decorate
decrease decree dedicate deduce deduct deem deepen deface defame defeat defend defer define deflate
deflect defrost defuse defy degrade delay delete delight deliver delve demand demolish dent deny
depart depend depict deport deposit derail deride derive descend describe deserve design desire
despair destroy detach detect determine detest develop devise devote devour dial dice dictate differ
digest dilute dim diminish dine ding dip direct disable disagree disappear disappoint disband
discard discover discuss disgrace disguise disgust dislike dismiss disobey display dispute dissolve
distract disturb dither dive divide divorce dock dodge doff donate doodle doom dose dot dote double
doubt download doze draft drag drain drape dread dream dredge drench dress dribble drift drill drip
drizzle drone drool droop drop drown drum dry dub duck dump dunk dupe duplicate dust dwell dwindle
earn ease eavesdrop ebb edge edit educate efface egg eject elect elevate elope embark embarrass
embed embrace emerge employ empty enable enchant enclose encounter encourage end endanger endure
enforce engage engrave engulf enjoy enlarge enrage enter entertain envy equip erase erode erupt
escape escort establish estimate evacuate evade evaluate evaporate evict evolve exaggerate examine
exceed excel exchange excite exclaim exclude excuse execute exercise exhale exhaust exhibit exist
exit expand expect expel experience expire explain explode explore export expose express extend
extract
fabricate face fade fail faint fake falter fan fancy farm fart fascinate fasten favor fear feast
fence fend fetch fib fiddle fidget file fill film finance finish fire fish fit fix fizz fizzle
flabbergast flag flail flake flap flare flash flatten flatter flaunt fleece flex flick flicker
flinch flip flirt float flog flood flop floss flounder flourish flow fluff flush flutter foam focus
fog foil fold follow forage force forge form format frame fray fret frighten frown fry fudge fuel
fumble fume function fund furnish fuse fuss
gab gabble gag gain gallop gamble gang gape garble gargle garnish gasp gather gauge gawk gaze
generate gesture giggle glance glare glaze gleam glide glimmer glimpse glisten glitter gloat glow
glue glug gnash gnaw goad gobble goggle golf gossip gouge govern grab grace grade graduate graft
grant grapple grasp grate graze grease greet grieve grill grimace grin grip gripe groan groom groove
growl grumble grunt guarantee guard guess guffaw guide gulp gurgle gush guzzle
hack haggle hail halt halve hammer hand handle happen harden harm harvest hatch hate haul haunt head
headbang heal heap heat heave heckle hedge heed help hesitate hibernate hijack hike hinder hint hire
hiss hitch hoard hobble hoist holler honk honor hook hoot hop hope host hover howl huddle huff hug
hum hunt hurl hurry hush hustle hypnotize
ice identify idle ignite ignore imagine imitate impact imply import impress improve improvise
include increase indicate indulge infect infest inflate influence inform inhabit inhale inherit
inject injure insert insist inspect inspire install instruct insult intend interest interfere
interrupt introduce intrude invade invent invest investigate invite invoke involve iron irritate
itch
jab jabber jam jangle jeer jerk jest jiggle jingle jive jog join joke jolt jostle jot joust judge
juggle jumble jump justify
kick kidnap kill kindle kiss knead knit knock
label labor lace lack lag lament land lash last latch laugh launch laze leak lean leap leapfrog
learn lease lecture levitate lick lift light like limit limp linger link list listen litter live
load loaf loan loathe lob locate lock lodge loiter long look loom loop loosen loot lounge love lower
lug lumber lunge lurch lure lurk
magnify mail maintain manage mangle map march mark marry mash massage match matter meander measure
meddle meditate melt menace mend mention meow merge mess migrate milk mime mince mind mine mingle
misbehave misplace miss mix moan mock model modify mold moo mop mope mount mourn move mow muddle
muffle multiply mumble munch murder murmur muse mute mutter
nab nag nail name nap narrate navigate need negate neglect neigh nest nestle nibble nick niggle nip
nod note notice nourish nudge nuzzle
obey object oblige observe obtain occupy occur offend offer ogle oink omit ooze open operate oppose
orbit order organize outrage outwit overflow overload owe own
pace pack pad paddle paint pamper pant parade pardon park pass paste pat patch patrol pause pave
peck pedal peddle peek peel peep peer peg perceive perch perfect perform perish permit persuade
pester phone photograph pick picture pierce pile pillage pin pinch ping pitch pity place plan plant
plaster play plead please pledge plod plop plot plow pluck plug plummet plunder plunge poach pocket
point poke polish ponder pop pose possess post pounce pound pour pout practice praise prance pray
preach precede predict preen prefer prepare present preserve press pretend prevent prick print probe
proceed process prod produce progress promise promote pronounce prop propel propose protect protest
prove provide prowl prune pry publish puff pull pump punch punish purchase purr pursue push puzzle
quack quaff quake qualify question quibble quiver quote
race raffle rage raid rain raise rake rally ram ramble rampage rank ransack rant rap rate rattle
ravage rave reach react realize reap rear rearrange reason reboot rebound recall recede receive
recharge recite reckon recognize recommend record recover recycle redeem reduce reek reel refer
refill refine reflect reform refresh refund refuse regain regard register regret rehearse reign
reject rejoice relate relax release relieve relish reload rely remain remark remember remind remove
render renew rent repair repeat replace replay reply report represent request require rescue
research resemble reserve resign resist resolve respect respond rest restart restore resume retain
retire retreat return reveal reverse review revise revive revolt revolve reward rhyme rig rinse rip
ripen ripple risk roam roar roast rob rock roll romp rot rotate row rub ruffle ruin rule rumble
rummage rush rust rustle
sabotage sacrifice sag sail salt salute salvage sample sand satisfy saunter save savor scab scald
scam scamper scan scare scatter scavenge scoff scold scoop scoot scorch score scour scowl scrabble
scramble scrape scratch scrawl scream screech screw scribble scroll scrounge scrub scuff scuffle
sculpt scurry scuttle seal sear search season secure sedate seed seem seep seethe seize select
separate serenade serve settle sew shade shame shape share sharpen shatter shave shear shelter shift
shimmer shimmy shiver shock shop shout shove show shower shred shriek shrug shudder shuffle shush
side sift sigh sign signal silence simmer simulate sin sip sizzle skate skedaddle sketch ski skid
skim skip skulk slam slap slash slice slip slither slobber slog slop slosh slouch slow slumber slump
slurp smack smash smear smell smile smirk smoke smother smudge smuggle snack snag snap snare snarl
snatch sneak sneer sneeze sniff sniffle snip snoop snooze snore snort snow snub snuggle soak soar
sob soften soil solve soothe sort sound sow space span spare spark sparkle spawn specify spell spill
splash splatter splurge spoil sponge spook spot spout sprain sprawl spray sprinkle sprint sprout spy
squabble squander squash squat squawk squeak squeal squeeze squelch squiggle squint squirm squirt
squish stab stage stagger stain stalk stall stammer stamp stampede staple stare start startle starve
stash state stay steam steer step stew stifle stir stitch stock stomp stoop stop store stow straddle
straggle strain strand strangle strap stray streak stress stretch strip stroll struggle strum strut
stub study stuff stumble stun stutter submerge submit subscribe subtract succeed suck suffer suffice
suggest suit sulk summon supply support suppose surf surge surprise surrender surround survey
survive suspect suspend swab swaddle swagger swallow swap swarm swat sway sweat sweeten swell swerve
swig swindle swipe swirl swish switch swoon swoop
tack tackle tag talk tame tamper tan tangle tap tape taste tattoo taunt tease tempt tend terrify
test thank thaw thicken thrash threaten thrill thrive throb thud thump thunder tick tickle tidy tilt
time tingle tinker tinkle tip tire toast toddle toggle toil toot topple torment toss totter touch
tour tow trace track trade trail train tramp trample transfer transform translate transport trap
trash travel treat tremble trick trickle trigger trim trip trot trouble trudge trust try tuck tug
tumble tune turn twang tweak tweet twiddle twinkle twirl twist twitch type
unbuckle uncover undress unfold unite unload unlock unpack unplug untangle unveil unwrap unzip
update upgrade upload upstage urge use usher utter
vacate vacuum value vanish vary veer vent venture verify vex vibrate view visit voice volunteer vote
vow
waddle wade waft wag wager waggle wail wait walk wallop wallow waltz wander wane want warble warm
warn warp wash waste watch water wave waver wax weaken weather wedge weed weigh welcome weld whack
wheeze whimper whine whip whirl whisk whisper whistle whittle whoop widen wield wiggle wilt wince
wink wipe wish wither wobble wonder woo woof work worry wow wrangle wrap wreck wrestle wriggle
yank yap yawn yearn yell yelp yield yodel
zap zigzag zip zoom
