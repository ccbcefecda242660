arise awake bear beat become bend bet bid bind bite bleed blow break breed bring build burst buy
cast catch choose cling come cost creep cut deal dig draw dream drink drive eat fall feed feel
fight find flee fling fly forecast forgive freeze get give grind grow hang hear hide hit hold hurt
keep kneel know lay lead leave lend let light lose make mean meet mislay misunderstand overhear pay
put read ride ring rise run say see seek sell send set shake shed shine shoot shrink shut sing sink
sit sleep slide sling speak speed spend spin spit split spread spring stand steal stick sting stink
stride strike swear sweep swell swim swing take teach tear tell think throw tread understand wake
wear weave weep win wind withdraw wring write
