ACE ACT ADD AGE AGO AID AIM AIR ALL AND ANT ANY APE ARC ARE ARM ART ASH ASK ATE AXE BAD BAG BAN BAR
BAT BAY BED BEE BEG BET BIB BID BIG BIN BIT BOB BOG BOW BOX BOY BUD BUG BUN BUS BUT BUY CAB CAN CAP
CAR CAT COD COG COT COW COY CRY CUB CUE CUP CUT DAB DAM DAY DEN DEW DID DIE DIG DIM DIP DOE DOG DOT
DRY DUE DUG DYE EAR EAT EBB EEL EGG EGO ELF ELK ELM EMU END ERA EVE EYE FAN FAR FAT FED FEE FEW FIG
FIN FIR FIT FIX FLU FLY FOE FOG FOR FOX FRY FUN FUR GAG GAP GAS GEM GET GOD GOT GUM GUN GUT GUY GYM
HAD HAM HAS HAT HAY HEM HEN HER HID HIM HIP HIS HIT HOE HOG HOP HOT HOW HUB HUE HUG HUM HUT ICE ICY
ILL IMP INK INN ITS IVY JAB JAM JAR JAW JAY JET JOB JOG JOT JOY JUG KEY KID KIN KIT LAB LAD LAG LAP
LAW LAY LED LEG LET LID LIE LIP LIT LOG LOT LOW MAD MAN MAP MAT MAY MEN MET MIX MOB MOP MOW MUD MUG
NAG NAP NET NEW NIP NOD NOR NOT NOW NUT OAK OAR OAT ODD OFF OIL OLD ONE OPT ORB ORE OUR OUT OWE OWL
OWN PAD PAL PAN PAT PAW PAY PEA PEG PEN PET PIE PIG PIN PIT POD POP POT PRY PUB PUN PUP PUT RAG RAM
RAN RAP RAT RAW RAY RED RIB RID RIG RIM RIP ROB ROD ROT ROW RUB RUG RUN RUT RYE SAD SAG SAP SAT SAW
SAY SEA SEE SET SEW SHE SHY SIN SIP SIT SIX SKI SKY SLY SOB SON SOW SOY SPA SPY SUE SUM SUN TAB TAG
TAN TAP TAR TAX TEA TEN THE TIE TIN TIP TOE TON TOO TOP TOW TOY TRY TUB TUG TWO URN USE VAN VAT VET
VOW WAG WAR WAS WAX WAY WEB WET WHO WHY WIG WIN WIT WOK WON YAK YAM YES YET YOU ZAP ZIP ZOO

ABLE ACHE ACID ACRE AJAR ALLY ALSO ARCH AREA ARMY ATOM AUNT AUTO AWAY AXLE BABY BACK BAIL BAIT BAKE
BALD BALE BALL BAND BANG BANK BARE BARK BARN BASE BASH BASK BATH BAWL BEAD BEAK BEAM BEAN BEAR BEAT
BEEF BEEN BEEP BEET BELL BELT BEND BENT BEST BIKE BILL BIND BIRD BITE BLEW BLOB BLOT BLOW BLUE BLUR
BOAR BOAT BODY BOIL BOLD BOLT BOMB BOND BONE BOOK BOOM BOOT BORE BORN BOSS BOTH BOWL BRAG BREW BRIM
BROW BUCK BULB BULK BULL BUMP BUNK BUOY BURN BURP BURY BUSH BUSY BUZZ CAFE CAGE CAKE CALF CALL CALM
CAME CAMP CANE CAPE CARD CARE CART CASE CASH CAST CAVE CELL CENT CHAT CHEF CHEW CHIN CHIP CHOP CITE
CITY CLAM CLAN CLAP CLAW CLAY CLIP CLOG CLUB CLUE COAL COAT COAX CODE COIL COIN COLD COLT COMB COME
CONE COOK COOL COPE COPY CORD CORE CORK CORN COST COVE COZY CRAB CRAM CREW CRIB CROP CROW CUBE CUFF
CURB CURE CURL CUTE DALE DAMP DARE DARK DARN DART DASH DATE DAWN DAZE DEAD DEAF DEAL DEAR DEBT DECK
DEED DEEP DEER DENT DENY DESK DIAL DICE DIET DIME DINE DIRT DISC DISH DISK DIVE DOCK DOES DOLL DOME
DONE DOOM DOOR DOSE DOVE DOWN DOZE DRAG DRAW DREW DRIP DROP DRUG DRUM DUCK DUEL DUET DULL DUMP DUNE
DUNK DUST DUTY EACH EARN EASE EAST EASY EDGE EDIT ELSE EMIT ENVY EPIC EVEN EVER EVIL EXAM EXIT FACE
FACT FADE FAIL FAIR FAKE FALL FAME FANG FARE FARM FAST FATE FAWN FEAR FEAT FEED FEEL FEET FELL FELT
FERN FILE FILL FILM FIND FINE FIRE FIRM FISH FIST FIVE FIZZ FLAG FLAP FLAT FLAW FLEA FLED FLEE FLEW
FLEX FLIP FLIT FLOP FLOW FOAM FOIL FOLD FOLK FOND FONT FOOD FOOL FOOT FORK FORM FORT FOUL FOUR FOWL
FREE FRET FROG FROM FUEL FULL FUME FUND FURY FUSE FUSS GAIN GALE GAME GANG GAPE GASP GATE GAVE GAZE
GEAR GERM GIFT GIRL GIVE GLAD GLEE GLOW GLUE GLUM GNAW GOAL GOAT GOES GOLD GOLF GONE GONG GOOD GOWN
GRAB GRAY GREW GRID GRIM GRIN GRIP GRIT GROW GRUB GULF GULL GULP GUSH GUST HACK HAIL HAIR HALF HALL
HALO HALT HAND HANG HARD HARE HARM HARP HATE HAUL HAVE HAWK HAZE HAZY HEAD HEAL HEAP HEAR HEAT HEEL
HEIR HELD HELM HELP HERB HERD HERE HERO HERS HIDE HIGH HIKE HILL HINT HIRE HISS HIVE HOLD HOLE HOLY
HOME HONK HOOD HOOF HOOK HOOP HOOT HOPE HORN HOSE HOST HOUR HOWL HUGE HULL HUMP HUNG HUNT HURL HURT
HUSH HUSK HYMN ICON IDEA IDLE IDOL INCH INTO IRIS IRON ISLE ITCH ITEM JADE JAIL JAZZ JEER JERK JOIN
JOKE JOLT JUMP JURY JUST KEEL KEEN KEEP KELP KEPT KICK KILL KILN KILT KIND KING KISS KITE KIWI KNEE
KNEW KNIT KNOB KNOT KNOW LACE LACK LADY LAID LAIR LAKE LAMB LAMP LAND LANE LARK LAST LATE LAVA LAWN
LAZY LEAD LEAF LEAK LEAN LEAP LEEK LEFT LEND LENS LENT LESS LIAR LICK LIFE LIFT LIKE LILY LIMB LIME
LIMP LINE LINK LION LIST LIVE LOAD LOAF LOAN LOCK LOFT LONG LOOK LOOM LOOP LOOT LORD LOSE LOSS LOST
LOUD LOVE LUCK LULL LUMP LUNG LURE LURK LUSH LUTE MADE MAID MAIL MAIN MAKE MALE MALL MANE MANY MARE
MARK MASH MASK MASS MAST MATE MAZE MEAL MEAN MEAT MEEK MEET MELT MEMO MEND MENU MERE MESA MESH MICE
MILD MILE MILK MILL MIND MINE MINT MISS MIST MOAN MOAT MOCK MODE MOLE MONK MOOD MOON MOOR MORE MOSS
MOST MOTH MOVE MUCH MULE MUST MUTE MYTH NAIL NAME NAVY NEAR NEAT NECK NEED NEON NEST NEWT NEXT NICE
NINE NONE NOOK NOON NOSE NOTE NOUN OATH OBEY OKAY OMIT ONCE ONLY ONTO OOZE OPEN ORAL OURS OVAL OVEN
OVER PACE PACK PACT PAGE PAID PAIL PAIN PAIR PALE PALM PANE PANT PARK PART PASS PAST PATH PAVE PAWN
PEAK PEAR PECK PEEK PEEL PEEP PEER PEST PICK PIER PILE PILL PINE PINK PINT PIPE PITY PLAN PLAY PLOD
PLOT PLUG PLUM PLUS POEM POET POKE POLE POND PONY POOL POOR PORT POSE POST POUR POUT PRAY PREY PROD
PROP PUFF PULL PULP PUMP PURE PURR PUSH QUIT QUIZ RACE RACK RAFT RAGE RAID RAIL RAIN RAKE RAMP RANG
RANK RANT RARE RASH RATE RAVE READ REAL REAP REAR REED REEF REEL REIN RELY RENT REST RICE RICH RIDE
RIND RING RINK RIPE RISE RISK ROAD ROAM ROAR ROBE ROCK RODE ROLE ROLL ROOF ROOM ROOT ROPE ROSE ROSY
RUBY RUDE RUIN RULE RUNG RUSH RUST SACK SAFE SAGA SAGE SAID SAIL SAKE SALE SALT SAME SAND SANE SANG
SANK SAVE SCAN SCAR SEAL SEAM SEAT SEED SEEK SEEM SEEN SEEP SELF SELL SEND SENT SHED SHIN SHIP SHOE
SHOP SHOT SHOW SHUN SHUT SICK SIDE SIFT SIGH SIGN SILK SILL SING SINK SITE SIZE SKID SKIM SKIN SKIP
SLAB SLAM SLAP SLED SLID SLIM SLIP SLIT SLOT SLOW SLUG SMOG SMUG SNAG SNAP SNIP SNOW SNUG SOAK SOAP
SOAR SOCK SODA SOFA SOFT SOIL SOLD SOLE SOLO SOME SONG SOON SORE SORT SOUL SOUP SOUR SPAN SPIN SPOT
SPUN SPUR STAR STAY STEM STEP STEW STIR STOP STOW STUB STUN SUCH SUCK SUIT SULK SUNG SUNK SURE SURF
SWAM SWAN SWAP SWAT SWAY SWIM TACK TAIL TALE TALK TALL TAME TANK TAPE TART TASK TAUT TAXI TEAM TEAR
TELL TEND TENT TERM TEST TEXT THAN THAT THAW THEM THEN THEY THIN THIS THUS TICK TIDE TIDY TILE TILT
TIME TINT TINY TIRE TOAD TOIL TOLD TOLL TOMB TONE TOOK TOOL TORE TORN TOSS TOUR TOWN TRAM TRAP TRAY
TREE TREK TRIM TRIO TRIP TROT TRUE TUBA TUBE TUCK TUFT TUNA TUNE TURN TUSK TWIG TWIN TYPE UGLY UNDO
UNIT UPON URGE USER VAIN VARY VASE VAST VEER VEIL VEIN VENT VERB VERY VEST VIEW VINE VOID VOLT VOTE
WADE WAFT WAGE WAIL WAIT WAKE WALK WALL WAND WANE WANT WARD WARM WARN WARP WARY WASH WASP WAVE WAVY
WEAK WEAR WEED WEEK WEEP WELD WELL WENT WEPT WERE WEST WHAT WHEN WHIM WHIP WHOM WICK WIDE WIFE WILD
WILL WILT WIND WINE WING WINK WIPE WIRE WISE WISH WITH WOKE WOOD WOOL WORD WORE WORK WORM WORN WRAP
WREN YANK YARD YARN YAWN YEAR YELL YELP YOGA YOLK YOUR ZEAL ZERO ZEST ZINC ZONE ZOOM

ABOUT ABOVE ACORN ACTOR ACUTE ADAPT ADOPT ADORE ADULT AFTER AGAIN AGENT AGILE AGLOW AGREE AHEAD
AISLE ALARM ALBUM ALERT ALIEN ALIGN ALIKE ALIVE ALLEY ALLOW ALOFT ALONE ALONG ALOUD ALTAR ALTER
AMAZE AMBER AMBLE AMEND AMONG AMPLE AMUSE ANGEL ANGER ANGLE ANGRY ANKLE ANNOY ANVIL APART APPLE
APPLY APRON ARENA ARGUE ARISE ARMOR AROMA ARROW ASIDE ASSET ATLAS ATTIC AUDIO AVOID AWAIT AWAKE
AWARD AWARE AWFUL BACON BADGE BADLY BAGEL BAKER BANJO BARGE BARON BASIC BASIL BASIN BASIS BATCH
BATHE BATON BEACH BEARD BEAST BEGAN BEGIN BEGUN BEIGE BEING BELCH BELLY BELOW BENCH BERRY BIRTH
BISON BLACK BLADE BLAME BLAND BLANK BLARE BLAST BLAZE BLEAK BLEAT BLEED BLEND BLESS BLIND BLINK
BLISS BLOCK BLOND BLOOD BLOOM BLOWN BLUFF BLUNT BLUSH BOARD BOAST BONUS BOOST BOUND BRACE BRAID
BRAIN BRAKE BRAND BRASS BRAVE BREAD BREAK BREED BRICK BRIDE BRIEF BRING BRISK BROAD BROKE BROOD
BROOK BROOM BROTH BROWN BRUSH BUDGE BUILD BUILT BULGE BUNCH BUNNY BURNT BURST BUYER CABIN CABLE
CAMEL CANAL CANDY CANOE CARGO CARRY CARVE CATCH CATER CAUSE CEASE CEDAR CHAIN CHAIR CHALK CHANT
CHAOS CHARM CHART CHASE CHEAP CHEAT CHECK CHEEK CHEER CHESS CHEST CHICK CHIEF CHILD CHILL CHIME
CHIRP CHOIR CHOKE CHORD CHORE CHOSE CHUNK CHURN CIDER CIVIL CLAIM CLAMP CLANG CLASH CLASP CLASS
CLEAN CLEAR CLERK CLICK CLIFF CLIMB CLING CLOAK CLOCK CLONE CLOSE CLOTH CLOUD CLOVE CLOWN CLUMP
CLUNG COACH COAST COBRA COCOA COLOR COMET COMIC CORAL COUCH COUGH COULD COUNT COURT COVER CRACK
CRAFT CRANE CRASH CRATE CRAVE CRAWL CRAZY CREAK CREAM CREEK CREEP CREPT CREST CRIME CRISP CROAK
CROOK CROSS CROWD CROWN CRUEL CRUMB CRUSH CRUST CURLY CURSE CURVE CYCLE DAILY DAIRY DAISY DANCE
DEALT DECAY DELAY DELTA DEMON DENSE DEPOT DEPTH DIARY DIGIT DINER DIRTY DITCH DIVER DIZZY DODGE
DONOR DOUBT DOUGH DOZEN DRAFT DRAIN DRAMA DRANK DRAPE DRAWN DREAD DREAM DRESS DRIFT DRILL DRINK
DRIVE DRONE DROOL DROOP DROVE DROWN DUSTY DWARF EAGER EAGLE EARLY EARTH EASEL EATEN EERIE EIGHT
EJECT ELBOW ELDER ELECT ELITE EMAIL EMBER EMPTY ENEMY ENJOY ENTER ENTRY EQUAL ERASE ERODE ERROR
ERUPT ESSAY EVADE EVENT EVERY EXACT EXIST EXTRA FABLE FAINT FAIRY FAITH FALSE FANCY FATAL FAULT
FEAST FENCE FERRY FETCH FEVER FIBER FIELD FIERY FIFTH FIFTY FIGHT FINAL FIRST FLAKE FLAME FLARE
FLASH FLASK FLEET FLESH FLICK FLING FLINT FLIRT FLOAT FLOCK FLOOD FLOOR FLOUR FLOWN FLUID FLUNG
FLUSH FLUTE FOCUS FOGGY FORCE FORGE FORTH FORTY FOUND FRAME FRESH FROND FRONT FROST FROWN FROZE
FRUIT FUDGE FULLY FUNNY FUZZY GAUGE GEESE GENIE GHOST GIANT GIVEN GLADE GLARE GLASS GLAZE GLEAM
GLIDE GLINT GLOBE GLOOM GLORY GLOVE GNOME GOING GOOSE GORGE GRACE GRADE GRAIN GRAND GRANT GRAPE
GRAPH GRASP GRASS GRATE GRAVE GRAVY GRAZE GREAT GREED GREEN GREET GRIEF GRILL GRIND GROAN GROOM
GROUP GROVE GROWL GROWN GRUNT GUARD GUESS GUEST GUIDE GUILT HABIT HAIRY HANDY HAPPY HARSH HASTE
HASTY HATCH HAUNT HAVEN HAZEL HEARD HEART HEAVE HEAVY HEDGE HELLO HERON HINGE HITCH HOARD HOBBY
HOIST HOLLY HONEY HONOR HORSE HOTEL HOUND HOUSE HOVER HUMAN HUMID HUMOR HURRY HYENA IDEAL IGLOO
IMAGE IMPLY INDEX INLET INNER INPUT IRONY ISSUE IVORY JEANS JELLY JEWEL JOINT JOKER JOLLY JUDGE
JUICE JUICY KAYAK KNEAD KNEEL KNELT KNIFE KNOCK KNOWN KOALA LABEL LADLE LANCE LARGE LASER LATCH
LATER LAUGH LAYER LEARN LEASE LEASH LEAST LEAVE LEDGE LEMON LEVEL LEVER LIGHT LILAC LIMIT LINEN
LINER LIVER LLAMA LOBBY LOCAL LODGE LOGIC LOOSE LOSER LOVER LOWER LOYAL LUCKY LUNAR LUNCH LUNGE
MAGIC MAJOR MAKER MANGO MANOR MAPLE MARCH MARRY MARSH MASON MATCH MAYBE MAYOR MEANT MEDAL MELON
MERCY MERGE MERIT MERRY MESSY METAL METER MIGHT MINER MINOR MINUS MIRTH MISTY MODEL MOIST MONEY
MONTH MOOSE MORAL MOTEL MOTOR MOTTO MOUND MOUNT MOURN MOUSE MOUTH MOVIE MUDDY MUNCH MURAL MUSIC
NASTY NAVAL NERVE NEVER NEWLY NIECE NIGHT NINTH NOBLE NOISE NOISY NORTH NOVEL NUDGE NURSE NYLON
OASIS OCCUR OCEAN OFFER OFTEN OLIVE ONION OPERA ORBIT ORDER ORGAN OTHER OTTER OUGHT OUNCE OUTER
OWNER PAINT PANDA PANEL PANIC PAPER PARTY PASTA PASTE PATCH PATIO PAUSE PEACE PEACH PEARL PEDAL
PENNY PERCH PETAL PHASE PHONE PHOTO PIANO PIECE PILOT PINCH PITCH PIVOT PIZZA PLACE PLAIN PLANE
PLANK PLANT PLATE PLAZA PLEAD PLUCK PLUME PLUMP POACH POINT POLAR POPPY PORCH POUCH POUND POWER
PRESS PRICE PRICK PRIDE PRIME PRINT PRIOR PRISM PRIZE PROBE PROOF PROSE PROUD PROVE PROWL PRUNE
PULSE PUNCH PUPIL PUPPY PURSE QUACK QUAIL QUAKE QUEEN QUEST QUEUE QUICK QUIET QUILL QUILT QUITE
QUOTE RADAR RADIO RAINY RAISE RALLY RANCH RANGE RAPID RATIO RAVEN RAZOR REACH REACT READY REALM
REBEL REFER REGAL RELAX RELAY RELIC RENEW REPLY RHYME RIDER RIDGE RIFLE RIGHT RIGID RINSE RIPEN
RISEN RIVAL RIVER ROAST ROBIN ROBOT ROCKY RODEO ROGUE ROUGH ROUND ROUTE ROYAL RULER RUSTY SALAD
SALTY SANDY SAUCE SCALE SCARE SCARF SCARY SCENE SCENT SCOLD SCONE SCOOP SCORE SCOUR SCOUT SCOWL
SCRAP SCREW SCRUB SEIZE SENSE SERVE SEVEN SHACK SHADE SHADY SHAFT SHAKE SHALL SHAME SHAPE SHARE
SHARK SHARP SHAVE SHAWL SHEEP SHEER SHEET SHELF SHELL SHIFT SHINE SHINY SHIRT SHOCK SHONE SHOOK
SHOOT SHORE SHORT SHOUT SHOVE SHOWN SHRUB SHRUG SIGHT SILLY SINCE SIREN SIXTH SIXTY SKATE SKILL
SKIRT SKULL SKUNK SLANG SLANT SLASH SLATE SLEEK SLEEP SLEET SLEPT SLICE SLIDE SLIME SLING SLOPE
SLOTH SLUMP SMACK SMALL SMART SMASH SMEAR SMELL SMILE SMIRK SMOKE SNACK SNAIL SNAKE SNARE SNARL
SNEAK SNEER SNIFF SNORE SNORT SOBER SOLAR SOLID SOLVE SORRY SOUND SOUTH SPACE SPADE SPARE SPARK
SPEAK SPEAR SPEED SPELL SPEND SPENT SPICE SPICY SPIKE SPILL SPINE SPIRE SPLIT SPOIL SPOKE SPOOL
SPOON SPORT SPOUT SPRAY SQUAD SQUID STACK STAFF STAGE STAIN STAIR STAKE STALE STALK STALL STAMP
STAND STARE START STATE STEAK STEAL STEAM STEEL STEEP STEER STERN STICK STIFF STILL STING STOCK
STOLE STONE STOOD STOOL STOOP STORE STORM STORY STOUT STOVE STRAP STRAW STRAY STRIP STUCK STUDY
STUFF STUMP STUNG STUNT STYLE SUGAR SUNNY SUPER SURGE SWAMP SWARM SWEAR SWEAT SWEEP SWEET SWELL
SWEPT SWIFT SWING SWIPE SWIRL SWOOP SWORD SWORE SWUNG SYRUP TABLE TAKEN TASTE TASTY TEACH TEASE
TEETH TEMPT TENSE TENTH THANK THEIR THEME THERE THESE THICK THIEF THIGH THING THINK THIRD THORN
THOSE THREE THREW THROW THUMB THUMP TIDAL TIGER TIGHT TIMER TIMID TITLE TOAST TODAY TOKEN TOOTH
TOPIC TORCH TOTAL TOUCH TOUGH TOWEL TOWER TRACE TRACK TRADE TRAIL TRAIN TRASH TREAD TREAT TREND
TRIAL TRIBE TRICK TROLL TROOP TROUT TRUCK TRULY TRUNK TRUST TRUTH TULIP TUTOR TWICE TWIRL TWIST
UNCLE UNDER UNION UNITE UNITY UNTIE UNTIL UPPER UPSET URBAN USHER USUAL UTTER VAGUE VALID VALUE
VALVE VAPOR VAULT VENOM VERSE VIDEO VILLA VIOLA VISIT VITAL VIVID VOCAL VOICE VOWEL WAFER WAGON
WAIST WASTE WATCH WATER WAVER WEARY WEAVE WEDGE WEIGH WEIRD WHALE WHEAT WHEEL WHERE WHICH WHILE
WHINE WHIRL WHISK WHITE WHOLE WHOSE WIDOW WIDTH WINCE WINDY WITCH WITTY WOMAN WOMEN WORLD WORRY
WORSE WORST WORTH WOULD WOUND WOVEN WRATH WRECK WRIST WRITE WRONG WROTE YACHT YEARN YEAST YIELD
YOUNG YOURS YOUTH ZEBRA

ABOARD ABROAD ABSENT ABSORB ACCENT ACCEPT ACCUSE ACROSS ACTION ACTIVE ACTUAL ADJUST ADMIRE ADVICE
ADVISE AFFECT AFFORD AFLOAT AFRAID AGENCY ALMOND ALMOST ALWAYS AMOUNT ANCHOR ANIMAL ANNUAL ANSWER
ANTLER ANYONE ANYWAY APPEAL APPEAR ARCTIC AROUND ARREST ARRIVE ARTIST ASHORE ASLEEP ASPECT ASSIST
ASSUME ATTACH ATTACK ATTEND AUTHOR AUTUMN AVENUE BADGER BAKERY BALLAD BALLET BAMBOO BANANA BANDIT
BANISH BANKER BANNER BARBER BARELY BARLEY BARREL BASKET BATTLE BEACON BEAKER BEATEN BEAUTY BEAVER
BECAME BECKON BECOME BEETLE BEFORE BEHAVE BEHIND BELIEF BELONG BESIDE BETTER BEYOND BISHOP BITTER
BLOUSE BOILER BONNET BORDER BORROW BOTHER BOTTLE BOTTOM BOUGHT BOUNCE BRANCH BREATH BREEZE BREEZY
BRIDGE BRIGHT BROKEN BRONZE BROWSE BRUISE BUBBLE BUCKET BUCKLE BUDGET BUNDLE BURDEN BURROW BUTLER
BUTTER BUTTON CAMERA CAMPER CANDLE CANNON CANVAS CANYON CARBON CAREER CARPET CARROT CARTON CASTLE
CASUAL CATTLE CAUGHT CAVERN CELLAR CEMENT CENTER CEREAL CHANCE CHANGE CHAPEL CHARGE CHEESE CHERRY
CHILLY CHISEL CHORUS CHOSEN CHURCH CINEMA CIRCLE CIRCUS CITRUS CLEVER CLIENT CLINIC CLOSET CLOUDY
CLOVER CLUMSY CLUTCH COBWEB COFFEE COLLAR COLONY COLUMN COMEDY COMMON COOKIE COPPER CORNER COSMIC
COSTLY COTTON COUNTY COUPLE COURSE COUSIN COWBOY COYOTE CRADLE CRATER CRAYON CREATE CREDIT CRITIC
CROUCH CRUISE CUDDLE CUSTOM DAMAGE DANCER DANGER DANGLE DAZZLE DEALER DEBATE DECADE DECENT DECIDE
DEEPLY DEFEAT DEFEND DEFINE DEGREE DELETE DEMAND DEPART DEPEND DESERT DESIGN DESIRE DETAIL DETECT
DEVICE DEVOUR DIFFER DINNER DIRECT DIVIDE DOCTOR DOLLAR DONATE DONKEY DOODLE DOUBLE DRAGON DRAWER
DRIVER DURING EASILY EDITOR EFFECT EFFORT EIGHTY EITHER ELEVEN EMERGE EMPIRE EMPLOY ENABLE ENDURE
ENERGY ENGAGE ENGINE ENOUGH ENSURE ENTIRE ERRAND ESCAPE ESTATE EVOLVE EXCEED EXCEPT EXCITE EXCUSE
EXOTIC EXPAND EXPECT EXPERT EXPORT EXPOSE EXTEND FABRIC FACTOR FAIRLY FALCON FALLEN FAMILY FAMOUS
FARMER FASTEN FATHER FELLOW FEMALE FERRET FIDDLE FIERCE FIGURE FILTER FINGER FINISH FLAVOR FLIGHT
FLOWER FLYING FOLDER FOLLOW FOREST FORGET FORGOT FORMAL FORMER FOSSIL FOUGHT FOURTH FREELY FREEZE
FRIEND FRINGE FROSTY FROZEN FUNNEL FUTURE GADGET GALAXY GALLON GALLOP GAMBLE GARAGE GARDEN GARLIC
GATHER GENTLE GENTLY GIGGLE GINGER GLADLY GLANCE GLIDER GLOBAL GLOOMY GOBBLE GOBLET GOBLIN GOLDEN
GOVERN GRAVEL GREASE GREEDY GROUND GROWTH GUITAR HAMLET HAMMER HANDLE HANGER HAPPEN HARBOR HARDLY
HAZARD HEALTH HEATER HEAVEN HEIGHT HELMET HELPER HERMIT HIDDEN HIGHLY HOLLOW HONEST HORNET HORROR
HUMBLE HUNGER HUNGRY HUNTER HURDLE ICICLE IGNITE IGNORE IMPORT INCOME INDEED INDOOR INFANT INFORM
INHALE INJURE INSECT INSERT INSIDE INSIST INSULT INTEND INVADE INVENT INVEST INVITE ISLAND ITSELF
JACKET JAGUAR JERSEY JIGSAW JINGLE JOYFUL JUGGLE JUMBLE JUNGLE JUNIOR KEEPER KENNEL KERNEL KETTLE
KINDLE KINDLY KITTEN KNIGHT LADDER LAGOON LATELY LATEST LAUNCH LAWYER LEADER LEAGUE LEGEND LENGTH
LESSEN LESSON LETTER LIGHTS LIKELY LINGER LIQUID LISTEN LITTER LITTLE LIVELY LIZARD LOCATE LOCKER
LOCKET LONELY LOOSEN LOUDLY LOUNGE LOVELY MAGNET MAIDEN MAINLY MALLET MAMMAL MANAGE MANNER MANUAL
MARBLE MARGIN MARINE MARKER MARKET MASTER MATTER MEADOW MEDIUM MELLOW MELODY MEMBER MEMORY MENTAL
MERELY METEOR METHOD MIDDLE MIGHTY MINGLE MINUTE MIRROR MITTEN MODERN MODEST MODIFY MOMENT MONKEY
MOSAIC MOSTLY MOTHER MOTION MUDDLE MUFFIN MUMBLE MURMUR MUSCLE MUSEUM MUTTER MYSELF NAPKIN NARROW
NATION NATIVE NATURE NEARBY NEARLY NEATLY NECTAR NEEDLE NEPHEW NIBBLE NICELY NICKEL NIMBLE NINETY
NOBODY NOODLE NORMAL NOTICE NOTION NUGGET NUMBER OBJECT OBTAIN OCCUPY OFFEND OFFICE OPPOSE OPTION
ORANGE ORCHID ORIGIN OUTFIT OUTLET OXYGEN OYSTER PACKET PADDLE PALACE PANTRY PARADE PARCEL PARDON
PARENT PARROT PARTLY PASTRY PEANUT PEBBLE PENCIL PEOPLE PEPPER PERIOD PERSON PHRASE PICKLE PICNIC
PIERCE PIGEON PIGLET PILLAR PILLOW PIRATE PLANET PLAYER PLEASE PLEDGE PLENTY PLUNGE POCKET POETRY
POISON POLICE POLICY POLISH POLITE POLLEN PONDER POODLE PORTAL PORTER POSTER POTATO POTION POUNCE
POWDER PRAISE PREACH PRETTY PRIEST PRINCE PRISON PROFIT PROPER PUBLIC PUDDLE PULLEY PUPPET PURPLE
PUZZLE QUARRY QUARTZ QUIVER RABBIT RACKET RADISH RAISIN RAMBLE RANGER RARELY RATHER RATTLE READER
REALLY REASON RECALL RECENT RECIPE RECITE RECORD REDUCE REFILL REFINE REFORM REFUSE REGARD REGION
REJECT RELATE RELIEF REMAIN REMARK REMEDY REMIND REMOTE REMOVE REPAIR REPEAT REPORT RESCUE RESIST
RESORT RESULT RETAIN RETIRE RETURN REVEAL REVIEW REVISE REWARD RHYTHM RIBBON RIDDLE RIPPLE ROBBER
ROCKET ROLLER ROTATE ROTTEN RUBBER RUGGED RUMBLE RUNNER RUSTIC RUSTLE SACRED SADDLE SAFELY SAFETY
SAILOR SALMON SALUTE SAMPLE SANDAL SAUCER SCARCE SCHEME SCHOOL SCORCH SCRAPE SCREAM SCREEN SCRIPT
SEARCH SEASON SECOND SECRET SECURE SELDOM SELECT SELLER SENIOR SENSOR SERENE SETTLE SEVERE SHADOW
SHIELD SHIVER SHOULD SHOVEL SHOWER SHRIEK SHRIMP SHRINE SHRINK SIGNAL SILENT SILVER SIMMER SIMPLE
SIMPLY SINGER SINGLE SISTER SIZZLE SKETCH SLEEPY SLEEVE SLEIGH SLOWLY SMOOTH SNATCH SNEEZE SOCIAL
SOCKET SOFTEN SOFTLY SOLEMN SOOTHE SOURCE SPEECH SPHERE SPIDER SPIRAL SPIRIT SPLASH SPOKEN SPONGE
SPRANG SPREAD SPRING SPRINT SPROUT SPRUCE SQUARE SQUASH SQUEAK SQUEAL SQUINT STABLE STARVE STATUE
STEADY STICKY STITCH STOLEN STORMY STRAIN STRAND STREAK STREAM STREET STRESS STRICT STRIDE STRIKE
STRING STRIPE STROKE STROLL STRONG STRUCK STUDIO STURDY SUBTLE SUDDEN SUFFER SUMMER SUMMIT SUMMON
SUNSET SUPERB SUPPER SUPPLY SURELY SURVEY SWITCH SWIVEL SYMBOL SYSTEM TABLET TACKLE TAILOR TALENT
TANGLE TARGET TAUGHT TAVERN TEAPOT TEMPLE TENANT TENDER TENNIS THEORY THIRST THIRTY THOUGH THREAD
THREAT THRILL THRIVE THROAT THRONE THROWN TICKET TICKLE TIMBER TISSUE TOMATO TONGUE TOPPLE TOWARD
TRAVEL TREATY TRENCH TRICKY TRIPLE TROPHY TRUDGE TUMBLE TUNNEL TURKEY TURNIP TURTLE TWELVE TWENTY
UNABLE UNEVEN UNFAIR UNFOLD UNIQUE UNLESS UNLIKE UNLOAD UNLOCK UNPACK UPDATE UPWARD URGENT USEFUL
VACANT VALLEY VANISH VELVET VESSEL VIOLET VIOLIN VISION VOLUME VOYAGE WADDLE WAFFLE WAITER WALKER
WALLET WALNUT WALRUS WANDER WARMLY WARMTH WEALTH WEAPON WEASEL WEEKLY WEIGHT WIDELY WIGGLE WILDLY
WILLOW WINDOW WINNER WINTER WISDOM WISELY WITHIN WIZARD WOBBLE WONDER WOODEN WORKER WORTHY WRENCH
WRITER YEARLY YELLOW ZIPPER

ACCOUNT ACHIEVE ADDRESS AGAINST AIRPORT ALREADY AMAZING ANCIENT ANOTHER ANYBODY APRICOT ARRANGE
ARTICLE ATHLETE ATTRACT AWESOME BALANCE BALCONY BALLOON BARGAIN BATTERY BECAUSE BEDROOM BELIEVE
BENEATH BETWEEN BICYCLE BISCUIT BLANKET BLOSSOM BONFIRE BOULDER BREATHE BROTHER BROUGHT BUILDER
CABBAGE CABINET CAPTAIN CAPTURE CARAVAN CAREFUL CARTOON CEILING CENTRAL CENTURY CERTAIN CHANNEL
CHAPTER CHATTER CHICKEN CHIMNEY CHUCKLE CITIZEN CLASSIC CLIMATE COCONUT COLLECT COLLEGE COMBINE
COMFORT COMMAND COMPARE COMPASS COMPETE CONCERT CONNECT CONTAIN CORRECT COSTUME COTTAGE COUNTRY
COURAGE CRACKLE CRICKET CRUMBLE CRYSTAL CULTURE CURIOUS CURRENT CURTAIN CUSHION DELIVER DENTIST
DESERVE DESSERT DESTROY DEVELOP DIAMOND DISPLAY DISTANT DISTURB DOLPHIN DOORWAY DRAWING EASTERN
ELEGANT ELEMENT EMBRACE ENDLESS EVENING EXAMINE EXAMPLE EXPLAIN EXPLODE EXPLORE EXPRESS FACTORY
FEATHER FEATURE FEELING FIFTEEN FINALLY FLATTEN FLICKER FLUTTER FOREIGN FOREVER FORTUNE FORWARD
FREEDOM FURNACE GALLERY GENERAL GENUINE GIRAFFE GLACIER GLIMMER GLISTEN GLITTER GORILLA GRUMBLE
HAMSTER HARVEST HEALTHY HELPFUL HERSELF HIGHWAY HIMSELF HISTORY HOLIDAY HORIZON HUNDRED HUSBAND
IMAGINE IMPROVE INCLUDE INSPECT INSPIRE INSTANT INSTEAD JOURNAL JOURNEY JUSTICE KINGDOM KITCHEN
LANTERN LARGEST LEATHER LEOPARD LIBRARY LOBSTER MACHINE MAGICAL MANSION MASSIVE MEASURE MEETING
MENTION MESSAGE MILLION MINERAL MIRACLE MISTAKE MIXTURE MONSTER MORNING MUSICAL MYSTERY NATURAL
NEITHER NERVOUS NETWORK NOTHING NOWHERE OBSERVE OFFICER OPERATE OPINION ORCHARD OSTRICH OUTSIDE
PACKAGE PAINTER PANCAKE PARTNER PASSAGE PASTURE PATIENT PATTERN PEACOCK PELICAN PENGUIN PERFECT
PERFORM PERHAPS PICTURE PIONEER PLASTIC POPULAR PREDICT PREPARE PRESENT PRETEND PREVENT PRIVATE
PROBLEM PRODUCE PROGRAM PROJECT PROMISE PROTECT PROVIDE PUDDING PUMPKIN PURPOSE PYRAMID QUARTER
QUICKLY QUIETLY RADIANT RAILWAY RAINBOW REALIZE RECEIVE RECOVER REFLECT REGULAR RELEASE REPLACE
REPTILE REQUEST REQUIRE RESERVE RESPECT RESPOND RESTORE REVERSE ROOSTER SAUSAGE SCATTER SCIENCE
SCRATCH SECTION SERIOUS SERVANT SERVICE SEVENTY SEVERAL SHATTER SHELTER SHIMMER SHUFFLE SILENCE
SIMILAR SIXTEEN SLIPPER SOLDIER SOMEONE SPARKLE SPARROW SPEAKER SPECIAL SQUEEZE STATION STOMACH
STRANGE STRETCH STUDENT STUMBLE SUBJECT SUCCEED SUCCESS SUGGEST SUNBEAM SUNRISE SUPPORT SUPPOSE
SURFACE SURVIVE SUSPECT SWEATER TEACHER THEATER THIRSTY THOUGHT THROUGH THUNDER TOASTER TONIGHT
TOURIST TRACTOR TRAFFIC TRAINER TREMBLE TROUBLE TRUMPET TWINKLE UNIFORM UNKNOWN UNUSUAL USUALLY
VARIOUS VEHICLE VERSION VICTORY VILLAGE VISITOR WARRIOR WEATHER WEEKEND WELCOME WESTERN WHETHER
WHISPER WHISTLE WITHOUT WRESTLE

DAYLIGHT ELEPHANT FESTIVAL FOUNTAIN LEMONADE MIDNIGHT MOUNTAIN SPLENDID STARFISH SUNLIGHT SUNSHINE
TOGETHER TREASURE TWILIGHT UMBRELLA WOODLAND
