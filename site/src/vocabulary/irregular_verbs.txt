arise awake
babysit bear beat become befall begin behold bend bet bid bind bite bleed blow break breed bring
broadcast build burst buy
cast catch choose cling come cost creep cut
deal dig draw drink drive
eat
fall feed feel fight find flee fling fly forbid forget forgive freeze
get give grind grow
hang hear hide hit hold hurt
keep kneel know
lay lead leave lend let lose
make mean meet mislead
overcome overhear oversleep overtake
pay put
quit
read rebuild repay rewind rewrite ride ring rise run
say see seek sell send set shake shine shoot shrink shut sing sink sit slay sleep slide sling slink
speak speed spend spin spit split spread spring stand steal stick sting stink stride strike string
swear sweep swim swing
take teach tear tell think throw thrust tread
understand unwind upset
wake wear weave weep win wind withdraw wring write
