A ABLE ABOUT ACCENT ACE ACT ACTIVE ADD ADMIRE ADMIT ADULT ADVICE AERIAL AFTER AGAIN AGE AHEAD AHOY
AIM AIR ALARM ALL ALPHA ALSO ALWAYS AM AN AND ANGEL ANKLE ANSWER ANT ANY ANYWAY APE APPLE ARC ARE
ARM ARMY ARROW ART AS ASH ASK AT ATE AUNT AUTUMN AWAY AWFUL AXE
BABOON BABY BACK BAD BADLY BAG BAKE BALL BAN BANANA BAND BANK BAR BARK BAT BATH BE BEACH BEAN BEAR
BED BEE BEEN BEG BELL BELT BEND BEST BET BIG BIKE BIN BIRD BIRDS BIT BLACK BLEW BLUE BOAT BODY BONE
BOOK BOOKS BOOT BORN BOTH BOW BOX BOXER BOY BRAIN BREAD BRICK BRING BRONZE BROOM BROW BROWN BUBBLE
BUG BUILD BUS BUSY BUT BUY BUZZ BY
CAB CAKE CALL CAME CAMEL CAN CANDY CAP CAR CARD CARE CASE CAT CATCH CATNIP CAVE CHAIR CHAOS CHAT
CHEEK CHEFS CHESS CHIN CHIP CIRCLE CITY CLAP CLAW CLOCK CLOUD CLUB COAT COIN COLD COME COMFY COOK
COOL COPY CORN COT COW CRAB CREAM CROW CROWN CRY CUB CUBS CUP CURLY CURVE CUT CYCLE
DAD DAHLIA DANCE DARK DAWN DAY DEEP DEER DELUXE DEN DESK DEW DID DIG DISH DO DOG DOLL DONKEY DOOR
DOT DOUBT DOWN DOZEN DOZY DRAG DRAW DREAM DROP DRUM DRUMS DRY DUCK DUKE DUSK DUST DWARF
EACH EAR EARLY EARTH EAST EASY EAT ECHO EDGE EEL EGG EIGHT ELBOW ELF ELM EMPTY END ENEMY ENGINE
ENJOY ENVY EQUAL EVEN EVER EXAM EXCEL EXIT EXPERT EXTRA EYE
FACE FAIR FALCON FALL FAN FAR FARM FAST FEET FERN FEUD FEW FEZ FILM FIN FIND FIRE FISH FIVE FIX FLAG
FLEW FLOUR FLY FLYING FOAM FOG FOOD FOOT FOR FORK FOUR FOX FREE FROG FROM FRUIT FUN FUNNY FUR
GAME GAP GATE GET GHOST GIANT GIFT GIGGLE GIRL GIVE GLAD GLOW GLUE GO GOAT GOLD GOLF GONE GOOD GOOSE
GOT GRAB GRAPE GRASS GREEN GREW GROW GUESS GUM
HAD HAIR HALF HAM HAMLET HAND HAPPY HARP HAS HAT HAVE HAY HE HEAD HEAR HEAT HELP HEN HER HERE HERO
HID HIGH HILL HIM HIS HIT HOBBY HOLD HOME HONEY HOOK HOP HORN HORSE HOT HOUR HOUSE HOW HUG HUM HUMAN
HURRAH HUT HYENA
ICE ICY IDEA IF IGLOO IN INCH INFORM INHALE INK INN INTO IRON IS IT ITCH ITEM ITS IVY
JAM JAR JAW JAZZ JELLY JET JOB JOG JOIN JOKE JOY JUG JUICE JUMP JUST
KAYAK KEEN KEEP KEPT KEY KICK KID KIDNEY KIND KING KISS KIT KITE KIWI KNEE KNIT KNOT KNOW KOALA
LADY LAKE LAMB LAMP LAND LAP LARGE LAST LATE LAUGH LAWN LAY LAZY LEAF LEAP LEFT LEG LEMON LENGTH LET
LID LIFE LIFT LIGHT LIKE LILY LIME LINE LION LIP LIST LIVE LLAMA LOAF LOCK LOG LONG LOOK LOOP LOST
LOT LOUD LOVE LOVELY LOW LUCK LUNCH
MAD MADE MAGIC MAJOR MAKE MAN MANGO MANY MAP MASK MAT MAZE ME MEAL MELON MEN MENU MIDDLE MILK MIND
MINT MISFIT MIX MONEY MONK MONTH MOO MOON MOP MORE MOSS MOST MOTH MOUSE MOVE MUCH MUD MUG MUSIC MY
MYTH
NAIL NAME NAP NEAR NEAT NECK NEED NEST NET NEVER NEW NEWS NEXT NICE NIGHT NINE NO NOD NOON NOR NORTH
NOSE NOT NOTE NOW NUDGE NUMBER NUT NYLON
OAK OAR OAT OBJECT OBOE OCEAN ODD OF OFF OFTEN OHM OIL OKAY OLD OLIVE ON ONCE ONE ONION ONLY OOPS
OOZE OPEN OR ORBIT OTHER OTTER OUR OUT OUTFIT OVAL OVEN OVER OWL OWN OX OYSTER
PAGE PAIL PAN PANDA PAPER PARK PATH PAW PAY PEA PEACH PEAR PEEL PEN PERCH PET PHD PHOTO PIANO PICK
PIE PIG PIN PINK PIZZA PLAN PLAY PLUM POEM POET POLKA POND PONY POOL POP POT PROUD PUFF PULL PUP PUT
PUZZLE
QUEEN QUICK QUIET QUILT QUIT QUIZ
RACE RADIO RADIUS RAG RAIN RAN RAT RAW READ RED REST RHYME RIB RICE RICH RIDE RIGHT RING RIPE RIVER
ROAD ROAR ROBE ROCK ROOF ROOM ROOT ROPE ROSE ROW RUB RUG RUN
SAD SAFE SAFETY SAIL SALT SAME SAND SAT SAW SAY SCARF SCHOOL SEA SEAT SECOND SEE SEED SET SHAKE
SHAPE SHE SHEEP SHELL SHIP SHOE SHOP SHY SILVER SIMPLE SING SIP SIR SIT SIX SKATE SKI SKIP SKULL SKY
SLEEP SLOW SMALL SMILE SNAKE SNOW SO SOAP SOCK SOCKS SOFA SOFT SOME SONG SOON SOUP SPA SPARK SPEAR
SPIN SPOON SQUID STAR STAY STEP STEW STONE STOP STORY SUBWAY SUCH SUEDE SUGAR SUM SUMMER SUN SUNRAY
SWAN SWEET SWIM SWIRL SYSTEM
TABLE TAIL TAKE TALK TALL TAP TAXI TEA TEAM TELL TEN TENT THAN THANK THAT THE THEM THEN THEY THIN
THIRTY THIS THORN THREE THROW THUMB TIDY TIE TIGER TIME TIN TINY TIP TIPTOE TITLE TO TOAD TOE TOO
TOOK TOP TOWN TOY TRAIN TREE TRIP TRUE TRY TUB TUBA TULIP TUNE TURN TWIG TWIN TWO TYPE
UGLY UNCLE UNDER UNDO UNIQUE UNIT UNTIL UNWRAP UP UPON URN US USE USUAL UTMOST
VALUE VAN VASE VAST VERB VERY VEST VET VIDEO VIEW VINE VISIT VOICE VOTE VOWEL
WAG WAIT WAKE WALK WALL WALRUS WANT WARM WAS WASH WATER WAVE WAX WAY WE WEB WEEK WELL WENT WERE WEST
WET WHALE WHAT WHEEL WHEN WHICH WHO WHY WIDE WIG WILD WILL WIN WIND WING WISDOM WISE WISH WITH WOLF
WON WONDER WOOD WOOL WORD WORK WORM WRAP WREN WRITE
XENON
YAK YAM YARD YARN YAWN YEAR YELL YES YET YOGA YOLK YOU YOUNG YOUR
ZAP ZEBRA ZERO ZEST ZINC ZIP ZONE ZOO ZOOM
