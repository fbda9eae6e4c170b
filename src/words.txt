ace aced add added age aged babe bad badge bag baggage bagged bead beaded bed bee beef beg begged
cab cabbage cafe cage caged dab dabbed dad dead deaf decade decaf deed ebb edge edged egg facade
face faced fad fade faded fed fee feed gab gaffe gag

aid aim animal bake ball band bank beach beak bean begin bell bike bill blade blank cabin cake calf
calm camel candle chain chalk check chief child chin clam cliff climb dial dime dine eagle elf elk
elm fall field file fill film find fine flag flame game glad half hall hand handle head heel helm
hen hid hidden hide hike hill ice idea ink inn kennel kick kid kin kind king knee knife lab label
lace lake lamb land lane leaf lid life like lime line link magic mail make man meal medal medic
middle mile milk mill mind nail name neck nice

apple ash beacon boil book bridge brook camp canoe cedar cocoa coin compass cook cool cord crab
creek deer door drop ember fern fire fish flip food forage fork frog garden gear gold good grass
hammock harbor hood hook hope horse lamp lesson lodge loop map maple march message mirror moon moss
oak oars ocean onion paddle pan park pass peace peak pepper pine plank pod pole pond pool radio rain
ranger red reef ribbon ridge ring road rock roof rope saddle safe sail sand sap school sea ship shoe
shore sign signal ski sleep smoke soap sock song spark speed spoon

ant aqua bay berry blanket boat boot bucket bugle bunny bush butter button chart city cloud cub cup
daisy day duck dusk duty earth east equal equip fly forest fruit fun funny guide gum gust happy hat
hatch honey hunt hut kettle key knot lantern light liquid loyal lucky merry moth mount mud muddy
night north nut oat otter party path patrol puppy quack quail quake quay queen quest quick quiet
quilt quip quit quote rabbit raft rally ready rescue root route salt salute scout sky south squad
square squid star stem storm stream stump summit sun sunny supper team tent tide toast torch toy
track trail tree troop trout trust try tuna tunnel turtle yacht yak yard yarn youth

arrow axe beaver blaze box brave breeze buzz canvas cave cozy crazy dawn dive dizzy doze dozen enjoy
exam exit expert explore extra five fix fixing fizz flax fox freeze fuzzy gaze grove hawk haze hazel
hive horizon index jacket jam jar jaw jazz jelly jet jewel jigsaw job jog join joke jolly journey
joy judge jug juice jump jungle just lava lazy lizard lynx major maze meadow mix mixer next object
owl oxygen pillow prize puzzle quiz raven relax river seven shadow six sixty size snow stove swamp
swim tax taxi text towel valley van vest vet view vine voice vow voyage walk waltz warm water wave
wax web west wet wheel whistle wild willow wind window winter wizard wolf wood wool wow zap zebra
zero zinc zip zone zoo zoom
