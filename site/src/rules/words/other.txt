AAH ADO AFT AHA AHI AIL ALB ALE ALP AMP APT ARK ASP ASS AUK AWE AWL AWN AYE BAA BAH BAM BIO BIZ BOA
BOD BOO BOP BOT BRA BRO BUM BUR BYE CAD CAM CAW CAY COB CON COO COP COX CUD CUR DAD DIN DIS DOC DON
DUB DUD DUH DUO ECO EEK EKE EON ERE ERG ERR ETA EWE FAD FAX FEN FEY FEZ FIB FIE FOB FOP FRO GAB GAL
GAR GAY GEE GEL GIG GIN GNU GOB GOO HAG HAH HAP HAW HEP HEW HEX HEY HIC HMM HOB HOD HUH ICK IFS ILK
ION IRE IRK JIB JIG JUT KEG KOI LAM LAX LEA LEE LEI LIB LOB LOO LOP LOX LUG LYE MAR MAW MEH MID MIL
MOD MOM MOO MUM NAB NAY NEE NIB NIL NIT NIX NTH NUN OAF ODE OFT OHM OHO OLE OOH OPS PAP PAR PAX PEE
PEP PER PEW PHI PIC PIP PIX PLY POW POX PRO PSI PUG QUA RAD RAH REF REM REP REV RHO ROE RUE RUM SAC
SEC SEX SIC SIR SIS SKA SOD SOL SOP SOT STY SUB SUP TAD TAM TAT TAU TEE THO THY TIC TIS TOG TOM TOR
TOT TSK TUN TUT TUX UGH UMP UPS VEG VEX VIA VIE VIM WAD WAN WED WEE WEN WIZ WOE WOO WOW WRY YAH YAP
YAW YAY YEA YEN YEP YEW YIN YIP YON YUK YUM YUP ZAG ZED ZEN ZIG ZIT

ABET ABLY ABUT ACED ACES ACHY ACME ACNE ACTS ADDS AEON AFAR AGAR AGED AGES AGOG AGUE AHEM AHOY AIDE
AIDS AILS AIMS AIRS AIRY AKIN ALAS ALBS ALES ALGA ALIT ALMS ALOE ALPS ALTO ALUM AMEN AMID AMOK AMPS
ANEW ANKH ANON ANTE ANTI ANTS APED APES APEX APSE AQUA ARCS ARIA ARID ARKS ARMS ARTS ARTY ARUM ASKS
ASPS ATOP AUKS AURA AVER AVID AVOW AWED AWES AWLS AWNS AWRY AXED AXEL AXES AXIS AXON AYES BAAS BABE
BADE BAGS BALK BALM BANE BANS BARB BARD BARS BASS BATE BATS BAYS BEAU BECK BEDS BEER BEES BEGS BERG
BERM BETA BETS BEVY BIAS BIBS BIDE BIDS BIER BILE BILK BINS BITS BLAB BLAH BLED BLIP BLOC BOAS BOBS
BODE BODS BOGS BOLL BONY BOON BOOR BOOS BOPS BOTS BOUT BOWS BOYS BRAN BRAS BRAT BRAY BRED BRIE BRIG
BUDS BUFF BUGS BUMS BUNG BUNS BUNT BURR BURS BUST BUTT BUYS BYES BYRE BYTE CABS CADS CAMS CANS CAPS
CARP CARS CASK CATS CAWS CAYS CEDE CHAD CHAP CHAR CHIC CHIT CHOW CHUB CHUG CHUM CIAO CLAD CLEF CLOD
CLOP CLOT CLOY COBS COCK CODA CODS COGS COHO COIF COKE COLA COMA CONS COOP COOS COOT COPS COSY COTS
COWL COWS CRAG CRUX CUBS CUDS CUED CUES CULL CULT CUPS CURD CURS CURT CUSP CUSS CUTS CYAN CYST CZAR
DABS DACE DADS DAFT DAIS DAME DAMN DAMS DANK DATA DAYS DEAN DECO DEEM DEFT DEFY DELI DELL DEMO DENS
DEWS DEWY DHOW DIED DIES DIGS DIKE DILL DIMS DING DINS DINT DIPS DIRE DIVA DOCS DODO DOER DOFF DOGE
DOGS DOJO DOLE DOLT DONS DOPE DORK DORM DORY DOTE DOTH DOTS DOUR DRAB DRAM DRAT DRAY DUAL DUBS DUCT
DUDE DUDS DUES DUFF DUKE DULY DUMB DUNG DUOS DUPE DUSK DYAD DYED DYER DYES EARL EARS EATS EBBS ECHO
ECRU EDDY EDGY EELS EGGS EGOS EKED EKES ELAN ELKS ELMS EMIR EMUS ENDS EONS EPEE ERAS ERGO ERGS ERRS
ESPY ETCH EURO EVES EWES EXPO EYED EYES FADS FAIN FANS FATS FAUN FAUX FAZE FEES FEND FENS FETA FETE
FEUD FIAT FIBS FIEF FIFE FIGS FINS FIRS FITS FLAB FLAK FLAN FLAY FLOE FLOG FLUE FLUX FOAL FOBS FOES
FOGS FOPS FORD FORE FOXY FRAY FURS FUZZ GABS GAFF GAGA GAGS GAIT GALA GALL GALS GAPS GARS GASH GAWK
GELS GEMS GENE GENT GETS GHEE GIBE GIGS GILD GILL GILT GINS GIRD GIST GLEN GLIB GLOB GLUT GNAT GNUS
GOAD GOBS GODS GOOF GOON GOOS GORE GORY GOSH GOTH GOUT GRAM GREY GUMS GUNK GUNS GURU GUTS GUYS GYMS
GYRO HAFT HAGS HAJJ HALE HAMS HANK HARK HART HASH HASP HATH HATS HEED HELL HEMP HEMS HENS HEWN HEWS
HILT HIND HIPS HITS HIYA HOAX HOBO HOBS HOCK HODS HOED HOES HOGS HONE HOPS HUBS HUED HUES HUFF HUGS
HULA HULK HUMS HUNK HUTS HYPE IAMB IBEX IBIS ICED ICES ICKY IDES IFFY IMPS INFO INKS INKY INNS IONS
IOTA IRKS JABS JACK JAMB JAMS JAPE JARS JAWS JAYS JEAN JEEP JEST JETS JIBE JIBS JIGS JILT JINX JIVE
JOBS JOGS JOTS JOWL JOYS JUDO JUGS JUNK JUTE JUTS KALE KEGS KERB KEYS KIDS KINK KITH KITS LABS LACY
LADS LAGS LAIN LAME LANK LAPS LARD LASH LASS LATH LAUD LAWS LAYS LAZE LEAS LEER LEES LEGS LEIS LEST
LETS LEVY LEWD LICE LIDS LIED LIEN LIES LIEU LILT LINT LIPS LIRA LISP LOAM LOBE LOBS LOCH LOCO LODE
LOGO LOGS LOIN LOLL LOON LOOS LOPE LOPS LORE LOTH LOTS LOUT LOWS LUGE LUGS LUST LYES LYNX LYRE MACE
MAGE MAGI MAIM MALT MAMA MANS MAPS MARS MART MATH MATS MAUL MAWS MAXI MEAD MELD MEME MEOW MEWL MICA
MIEN MIME MINI MINK MINX MIRE MITE MITT MOBS MODS MOLD MOLT MOMS MONO MOOS MOOT MOPE MOPS MOTE MOWN
MOWS MUCK MUFF MUGS MULL MUMS MURK MUSE MUSH MUSK MUTT NAAN NABS NAGS NAPE NAPS NARY NAVE NEAP NERD
NETS NIBS NICK NIGH NIPS NITS NODE NODS NOPE NORM NOSY NOVA NUDE NULL NUMB NUNS NUTS OAFS OAKS OARS
OATS OBOE ODDS ODES ODOR OGLE OGRE OHMS OILS OILY OKRA OMEN ONES ONYX OOPS OOZY OPAL OPTS OPUS ORBS
ORCA ORES ORYX OUCH OUST OUTS OWED OWES OWLS OWNS OXEN PADS PALL PALS PANG PANS PAPA PAPS PARE PARS
PATE PATS PAWS PAYS PEAL PEAS PEAT PEED PEES PEGS PELT PENS PENT PEON PEPS PERK PERM PERT PESO PETS
PEWS PHEW PICS PIES PIGS PIKE PING PINS PIPS PITA PITH PITS PLAT PLEA PLED PLOP PLOW PLOY PODS POLL
POLO POMP POPE POPS PORE PORK POSH POTS PRAT PREP PRIG PRIM PROM PROS PROW PUBS PUCK PUGS PUKE PUMA
PUNS PUNT PUNY PUPA PUPS PUTS PUTT PYRE QUAD QUAY QUIP RACY RAGS RAJA RAMS RAPS RASP RATS RAYS RAZE
REAM REDO REDS REEK REFS REMS REND REPS REVS RHEA RIAL RIBS RICK RIDS RIFE RIFF RIFT RIGS RILE RIME
RIMS RIOT RIPS RITE ROAN ROBS RODS ROES ROIL ROMP ROOK ROTA ROTS ROUT ROWS RUBS RUED RUES RUFF RUGS
RUMP RUMS RUNE RUNS RUNT RUSE RUSK RUTS SACS SAGS SANS SAPS SARI SASH SATE SAWN SAWS SAYS SCAB SCAM
SCOW SCUD SCUM SEAR SEAS SECT SEER SEES SEMI SERF SETS SEWN SEWS SEXY SHAG SHAH SHAM SHIM SHOD SHOO
SILO SILT SINE SINS SIPS SIRE SIRS SITS SKEW SKIS SKIT SKUA SLAG SLAT SLAW SLAY SLEW SLOB SLOE SLOG
SLOP SLUM SLUR SMUT SNOB SNOT SNUB SOBS SODS SONS SOOT SOPS SOTS SOWN SOWS SOYA SPAM SPAR SPAS SPAT
SPAY SPEC SPEW SPIT SPRY SPUD STAB STAG STUD SUBS SUDS SUED SUES SUET SUMO SUMS SUNS SUPS SWAB SWAG
SWIG SWUM SYNC TABS TACO TACT TAGS TALC TAMP TAMS TANG TANS TAPS TARE TARN TARO TARP TARS TATS TEAK
TEAL TEAS TEAT TECH TEED TEEM TEEN TEES TENS TERN THEE THOU THUD THUG TICS TIED TIER TIES TIFF TIKI
TINE TINS TIPS TOED TOES TOFU TOGA TOGS TOME TOMS TONG TONS TOOT TOPS TORS TORT TOTE TOTS TOUT TOWS
TOYS TROD TSAR TUBS TUGS TUNS TURF TUTS TUTU TWOS TYKE TYPO TYRE TYRO ULNA UMPS UNTO URIC URNS USED
USES VALE VAMP VANE VANS VATS VEAL VELD VETO VETS VIAL VIBE VICE VIED VIES VILE VIOL VISA VISE VIVA
VOLE VOWS WADI WADS WAGS WAIF WARE WARS WART WATT WAYS WEAL WEAN WEBS WEDS WEFT WEIR WELT WENS WETS
WHAM WHEE WHET WHEW WHEY WHIR WHIT WHIZ WHOA WIGS WILE WILY WIMP WINS WIRY WISP WITS WOES WOKS WOLF
WOMB WONT WOOF WOOS WOVE WOWS WRIT YAKS YAMS YANG YAPS YAWL YAWS YEAH YENS YETI YEWS YIPS YOGI YOKE
YORE YOWL YUCK YULE YURT ZAGS ZANY ZAPS ZEBU ZEDS ZETA ZIGS ZING ZIPS ZITS ZOOS

ABACK ABAFT ABASE ABATE ABBES ABBEY ABBOT ABETS ABHOR ABIDE ABLER ABODE ABORT ABUSE ABUTS ABUZZ
ABYSS ACHED ACHES ACIDS ACING ACRES ACRID ACTED ADAGE ADDED ADDER ADEPT ADIEU ADMIT ADOBE ADORN
AEGIS AEONS AFFIX AFOOT AFOUL AGAPE AGARS AGATE AGAVE AGING AGONY AGUES AIDED AIDER AIDES AILED
AIMED AIRED ALDER ALGAE ALGAL ALIAS ALIBI ALLAY ALLOT ALLOY ALOHA ALOOF ALPHA ALTOS ALUMS AMASS
AMENS AMIGO AMINO AMISS AMITY AMPLY ANGST ANIME ANISE ANNEX ANNUL ANTIC AORTA APACE APHID APING
APSES APTER APTLY AQUAS ARBOR ARCED ARDOR AREAL AREAS ARGON ARIAS ARMED AROSE ARRAY ARSON ARUMS
ASCOT ASHEN ASHES ASKED ASKEW ASPEN ASPIC ASSAY ASTER ASTIR ATOLL ATOMS ATONE AUDIT AUGER AUNTS
AURAL AURAS AUTOS AVAIL AVERS AVERT AVIAN AVOWS AWASH AWING AWOKE AXELS AXIAL AXING AXIOM AXLES
AXONS AZURE BABES BACKS BAGGY BAILS BAIRN BAITS BAKED BAKES BALED BALER BALES BALKS BALLS BALMS
BALMY BALSA BANAL BANDS BANES BANGS BANKS BARBS BARDS BARED BARER BARES BARKS BARNS BASAL BASED
BASES BASKS BASTE BATED BATHS BAWLS BAYED BAYOU BEADS BEADY BEAKS BEAMS BEANS BEARS BEATS BEAUS
BEAUT BECKS BEECH BEEFY BEEPS BEERS BEETS BEFIT BEGET BELIE BELLE BELLS BELTS BENDS BERET BERGS
BERMS BERTH BESET BETAS BEVEL BICEP BIDET BIERS BIKED BIKER BIKES BILES BILGE BILKS BILLS BINDS
BINGE BIOME BIPED BIRCH BIRDS BITES BLABS BLENT BLIMP BLIPS BLITZ BLOAT BLOBS BLOCS BLOKE BLOTS
BLOWS BLUER BLUES BLURB BLURS BLURT BOARS BOATS BODED BODES BOGEY BOILS BOLLS BOLTS BOMBS BONDS
BONED BONES BONGO BOOED BOOKS BOOMS BOONS BOORS BOOTH BOOTS BORED BORES BORNE BOSOM BOSSY BOSUN
BOTCH BOUGH BOUTS BOWED BOWER BOWLS BOXED BOXER BOXES BRAGS BRANS BRASH BRATS BRAVO BRAWL BRAWN
BRAYS BREWS BRIAR BRIBE BRIES BRIGS BRIMS BRINE BRINK BRINY BROIL BROWS BRUNT BRUTE BUCKS BUFFS
BUGGY BUGLE BULBS BULKS BULKY BULLS BULLY BUMPS BUMPY BUNGS BUNKS BUNTS BUOYS BURLY BURNS BURPS
BURRO BURRS BUSED BUSES BUSHY BUSTS BUTTE BUTTS BYLAW BYRES BYTES CACAO CACHE CACTI CADET CAFES
CAGED CAGES CAGEY CAIRN CAKED CAKES CALLS CALMS CAMEO CAMPS CAMPY CANED CANES CANNY CANON CAPED
CAPER CAPES CARAT CARDS CARED CARER CARES CAROL CARPS CARTS CASED CASES CASKS CASTE CASTS CATTY
CAVED CAVES CAWED CEDED CEDES CELLO CELLS CENTS CHADS CHAFE CHAFF CHAMP CHAPS CHARS CHARY CHASM
CHATS CHEFS CHEWS CHEWY CHIDE CHILI CHIMP CHINK CHINS CHIPS CHITS CHIVE CHOMP CHOPS CHOWS CHUBS
CHUCK CHUGS CHUMS CHUTE CIGAR CINCH CIRCA CITED CITES CIVET CIVIC CLACK CLAMS CLANK CLANS CLAPS
CLAWS CLAYS CLEAT CLEFS CLEFT CLIME CLINK CLIPS CLODS CLOGS CLOPS CLOTS CLOUT CLUBS CLUCK CLUED
CLUES COALS COATS COCKS COCKY CODAS CODED CODES COHOS COIFS COILS COINS COKES COLAS COLIC COLON
COLTS COMAS COMBO COMBS COMES COMMA CONCH CONDO CONES COOED COOKS COOLS COOPS COOTS COPED COPES
COPSE CORDS CORED CORES CORGI CORKS CORNS CORNY CORPS COSTS COUPE COVEN COVES COVET COWED COWER
COWLS COXES COYER COYLY CRABS CRAGS CRAMP CRAMS CRANK CRASS CRAZE CREDO CREED CREEL CREPE CRESS
CREWS CRIBS CRIED CRIER CRIES CRIMP CROCK CRONE CRONY CROON CROPS CROWS CRUDE CRUET CRYPT CUBED
CUBES CUBIC CUBIT CUFFS CUING CULLS CULTS CUMIN CURBS CURDS CURED CURES CURIO CURLS CURRY CURVY
CUSHY CUSPS CUTER CUTIE CYANS CYNIC CYSTS CZARS DACES DALES DALLY DAMES DAMNS DAMPS DANDY DARED
DARES DARNS DARTS DATED DATES DATUM DAUNT DAWNS DAZED DAZES DEALS DEANS DEBIT DEBTS DEBUG DEBUT
DECAL DECKS DECOR DECOY DECRY DEEDS DEEMS DEFER DEIGN DEITY DELIS DELLS DELVE DEMOS DEMUR DENIM
DENTS DERBY DESKS DETER DEVIL DHOWS DIALS DICED DICES DICEY DIETS DIKES DILLS DIMES DIMLY DINED
DINES DINGO DINGS DINGY DINTS DIODE DIRER DIRGE DISCO DISCS DISKS DITTO DITTY DIVAN DIVAS DIVED
DIVES DIVOT DOCKS DODOS DOERS DOFFS DOGES DOGGY DOGMA DOING DOJOS DOLED DOLES DOLLS DOLLY DOLTS
DOMED DOMES DONUT DOOMS DOORS DOPES DOPEY DORKS DORMS DOSED DOSES DOTED DOTES DOTTY DOUSE DOVES
DOWDY DOWEL DOWNS DOWNY DOWRY DOWSE DOZED DOZES DRAGS DRAKE DRAMS DRAWL DRAWS DRAYS DRIED DRIER
DRIES DRILY DRIPS DROID DROLL DROPS DROSS DRUGS DRUID DRUMS DRUNK DRYAD DRYER DRYLY DUCAL DUCHY
DUCKS DUCTS DUDES DUELS DUETS DUKES DULLS DUMMY DUMPS DUMPY DUNCE DUNES DUNKS DUPED DUPES DUSKY
DUSTS DUVET DWELL DWELT DYADS DYERS DYING EARLS EARNS EASED EASES EATER EBBED EBONY EDGED EDGES
EDICT EDIFY EDITS EGGED EGRET EIDER EKING ELATE ELEGY ELFIN ELOPE ELUDE ELVES EMBED EMCEE EMIRS
EMITS EMOTE ENACT ENDED ENDOW ENNUI ENSUE ENVOY EPEES EPICS EPOCH EPOXY EQUIP ERECT ERRED ESTER
ETHER ETHIC ETHOS EUROS EVICT EVILS EVOKE EXALT EXAMS EXCEL EXERT EXILE EXITS EXPEL EXPOS EXTOL
EXUDE EXULT FACED FACES FACET FACTS FADED FADES FAILS FAIRS FAKED FAKES FALLS FAMED FANGS FARCE
FARED FARES FARMS FASTS FATED FATES FATTY FAUNA FAUNS FAVOR FAWNS FAXED FAXES FAZED FAZES FEARS
FEATS FEEDS FEELS FEIGN FEINT FELLS FEMUR FENDS FERAL FERNS FETAL FETES FETID FETUS FEUDS FEWER
FIATS FIBRE FIEFS FIEND FIFES FILCH FILED FILER FILES FILLS FILLY FILMS FILMY FILTH FINCH FINDS
FINER FIORD FIRED FIRES FIRMS FISHY FISTS FIVES FIXED FIXER FIXES FIZZY FJORD FLAGS FLAIL FLAIR
FLAKY FLANK FLANS FLAPS FLATS FLAWS FLAYS FLEAS FLECK FLEES FLIER FLIES FLIPS FLITS FLOES FLOGS
FLOPS FLORA FLOSS FLOUT FLOWS FLUES FLUFF FLUKE FLUME FLUNK FLYER FOALS FOAMS FOAMY FOCAL FOILS
FOIST FOLDS FOLIO FOLKS FOLLY FONTS FOODS FOOLS FORAY FORDS FORKS FORMS FORTE FORTS FORUM FOULS
FOURS FOWLS FOXES FOYER FRAIL FRANK FRAUD FRAYS FREAK FREED FREER FREES FRETS FRIAR FRIED FRIES
FRILL FRISK FROCK FROGS FROTH FRYER FUELS FUGUE FUMED FUMES FUNDS FUNGI FUNKY FUROR FURRY FUSED
FUSES FUSSY GABLE GAFFE GAFFS GAILY GAINS GAITS GALAS GALES GALLS GAMER GAMES GAMMA GAMUT GANGS
GAPED GAPES GASES GASPS GASSY GATED GATES GAUDY GAUNT GAUZE GAUZY GAVEL GAWKS GAWKY GAZED GAZES
GEARS GECKO GENES GENRE GENTS GENUS GEODE GERMS GHOUL GIBES GIDDY GIFTS GILDS GILLS GIRDS GIRLS
GIRTH GISTS GIVER GIVES GIZMO GLAND GLEAN GLENS GLOAT GLOBS GLOSS GLOWS GLUED GLUES GLUTS GLYPH
GNATS GNAWS GOADS GOALS GOATS GODLY GOLDS GOLEM GOLFS GONER GONGS GOODY GOOEY GOOFS GOOFY GOONS
GORED GORES GORSE GOUGE GOURD GOWNS GRABS GRAFT GRAIL GRAMS GRAYS GREBE GREYS GRIDS GRIME GRIMY
GRINS GRIPE GRIPS GRITS GROPE GROSS GROUT GROWS GRUBS GRUEL GRUFF GUAVA GUILD GUILE GUISE GULCH
GULFS GULLS GULLY GULPS GUMBO GUMMY GUPPY GURUS GUSTO GUSTS GUSTY GUTSY HACKS HAFTS HAIKU HAILS
HAIRS HALAL HALER HALLS HALOS HALTS HALVE HANDS HANGS HANKS HARDY HARES HARMS HARPS HARTS HASPS
HATED HATER HATES HAULS HAWKS HEADS HEADY HEALS HEAPS HEARS HEATH HEATS HEEDS HEELS HEFTY HEIRS
HEIST HELIX HELLS HELMS HELPS HEMPS HENCE HENNA HERBS HERDS HERTZ HEWED HEXED HEXES HIDES HIGHS
HIKED HIKER HIKES HILLS HILLY HILTS HINDS HINTS HIPPO HIRED HIRES HIVES HOBOS HOCKS HOLDS HOLED
HOLES HOMED HOMER HOMES HONED HONES HONKS HOODS HOOFS HOOKS HOOPS HOOTS HOPED HOPES HORDE HORNS
HOSED HOSES HOSTS HOURS HOVEL HOWDY HOWLS HUGER HULAS HULKS HULLS HUMPS HUNCH HUNKS HUNTS HURLS
HURTS HUSKS HUSKY HUTCH HYDRA HYMNS HYPED HYPES IAMBS ICIER ICILY ICING ICONS IDEAS IDIOM IDIOT
IDLED IDLER IDLES IDOLS IDYLL IMBUE IMPEL INANE INAPT INCUR INEPT INERT INFER INGOT INKED INLAY
INSET INTER INURE IONIC IOTAS IRATE IRKED IRONS ISLES ISLET ITCHY ITEMS IVIES JACKS JADED JADES
JAILS JAMBS JAPES JAUNT JAZZY JEEPS JEERS JERKS JERKY JESTS JETTY JIBED JIBES JIFFY JILTS JIVED
JIVES JOINS JOIST JOKED JOKES JOLTS JOULE JOUST JOWLS JUMBO JUMPS JUMPY JUNKS JUROR JUTES KALES
KAPUT KARAT KARMA KAZOO KEBAB KEELS KEEPS KERBS KEYED KHAKI KICKS KILLS KILNS KILTS KINDS KINGS
KINKS KIOSK KITES KITTY KIWIS KNACK KNAVE KNEED KNEES KNELL KNITS KNOBS KNOLL KNOTS KNOWS KRILL
KUDOS LABOR LACED LACES LACKS LADEN LAGER LAIRS LAITY LAKES LAMBS LAMED LAMER LAMES LAMPS LANDS
LANES LANKY LAPEL LAPSE LARCH LARDS LARKS LARVA LASSO LASTS LATEX LATHE LATHS LAUDS LAWNS LAXER
LAZED LAZES LEACH LEADS LEAFS LEAFY LEAKS LEAKY LEANS LEANT LEAPS LEAPT LEECH LEEKS LEERS LEERY
LEGAL LEGIT LEMUR LENDS LENTO LEPER LEVEE LIARS LIBEL LICKS LIEGE LIENS LIFER LIFTS LIKED LIKEN
LIKES LILTS LIMBS LIMES LIMPS LINED LINES LINGO LINKS LINTS LIONS LIRAS LISPS LISTS LITER LITHE
LITRE LIVED LIVEN LIVES LIVID LOADS LOAFS LOAMY LOANS LOATH LOBES LOCHS LOCKS LOCUS LODES LOFTS
LOFTY LOGOS LOINS LOLLS LONER LONGS LOOKS LOOMS LOONS LOOPS LOOPY LOOTS LOPED LOPES LORDS LORES
LORRY LOSES LOTTO LOTUS LOUSE LOUSY LOUTS LOVED LOVES LOWLY LUCID LUGES LULLS LUMPS LUMPY LUNGS
LUPIN LUPUS LURCH LURED LURES LURID LURKS LUSTS LUSTY LUTES LYING LYMPH LYRES LYRIC MACAW MACES
MACHO MACRO MADAM MADLY MAFIA MAGES MAGMA MAIDS MAILS MAIMS MAIZE MAKES MALES MALLS MALTS MAMAS
MAMBA MANED MANES MANGE MANGY MANIA MANIC MANLY MANNA MANSE MARES MARKS MARTS MASKS MASTS MATED
MATES MATTE MAULS MAUVE MAXIM MAZES MEADS MEALS MEALY MEANS MEATS MEATY MEDIA MEDIC MEETS MELDS
MELEE MELTS MEMOS MENDS MENUS MEOWS MESAS METRE METRO MEWLS MICAS MIDGE MIDST MIENS MILES MILKS
MILKY MILLS MIMED MIMES MIMIC MINCE MINDS MINED MINES MINKS MINTS MINTY MIRED MIRES MISER MISTS
MITER MITES MITTS MIXED MIXER MIXES MOANS MOATS MOCHA MOCKS MODAL MODEM MODES MOGUL MOLAR MOLDS
MOLDY MOLES MOLTS MOMMA MOMMY MONKS MOODS MOODY MOOED MOONS MOORS MOPED MOPES MOREL MORON MOSSY
MOTES MOTHS MOTIF MOULD MOULT MOUSY MOVED MOVER MOVES MOWED MOWER MUCKS MUCKY MUCUS MUFFS MUFTI
MUGGY MULCH MULES MULLS MUMMY MURKS MURKY MUSED MUSES MUSHY MUSKS MUSKY MUSTY MUTED MUTES MUTTS
MYTHS NACHO NADIR NAILS NAIVE NAKED NAMED NAMES NANNY NAPES NASAL NATAL NATTY NAVEL NAVES NEARS
NECKS NEEDS NEEDY NEIGH NERDS NERDY NERVY NESTS NEWER NEWSY NEWTS NICER NICHE NICKS NIFTY NINES
NINJA NINNY NIPPY NOBLY NODES NOHOW NOMAD NOOKS NOOSE NORMS NOSED NOSES NOSEY NOTCH NOTED NOTES
NOUNS NOVAS NUMBS NUTTY NYMPH OAKEN OATHS OBESE OBEYS OBOES OCHER OCHRE OCTET ODDER ODDLY ODORS
ODOUR OFFAL OGLED OGLES OGRES OILED OILER OKAYS OKRAS OLDEN OLDER OMEGA OMENS OMITS ONSET OOZED
OOZES OPALS OPENS OPINE OPIUM OPTED OPTIC ORATE ORCAS OSIER OUSTS OUTDO OUTGO OVALS OVARY OVENS
OVERT OVOID OWING OWLET OWNED OXIDE OZONE PACED PACER PACES PACKS PACTS PADDY PADRE PAGAN PAGED
PAGER PAGES PAILS PAINS PAIRS PALED PALER PALES PALLS PALMS PANES PANGS PANSY PANTS PAPAL PAPAS
PARCH PARED PARES PARKA PARKS PARRY PARSE PARTS PASTY PATES PATHS PATTY PAVED PAVES PAWED PAWNS
PAYEE PAYER PEAKS PEALS PEARS PEATS PECAN PECKS PEEKS PEELS PEEPS PEERS PEEVE PELTS PENAL PENCE
PEONS PEONY PEPPY PERIL PERKS PERKY PERMS PESKY PESOS PESTO PESTS PETTY PHONY PICKS PICKY PIERS
PIETY PIGGY PIKES PILED PILES PILLS PINED PINES PINGS PINKS PINKY PINTO PINTS PIOUS PIPED PIPER
PIPES PIQUE PITAS PITHS PITHY PIXEL PIXIE PLAID PLAIT PLANS PLAYS PLEAS PLEAT PLIED PLIES PLODS
PLOPS PLOTS PLOWS PLOYS PLUGS PLUMB PLUMS PLUNK PLUSH POEMS POETS POISE POKED POKER POKES POLES
POLIO POLKA POLLS POLOS POLYP POMPS PONDS POOCH POOLS POPES PORED PORES PORTS POSED POSER POSES
POSIT POSSE POSTS POTTY POURS POUTS PRANK PRAWN PRAYS PREEN PREPS PREYS PRIED PRIES PRIGS PRIMP
PRODS PROMS PRONE PRONG PROPS PROWS PROXY PRUDE PSALM PUCKS PUDGY PUFFS PUFFY PUKED PUKES PULLS
PULPS PULPY PUMAS PUMPS PUNTS PUREE PURER PURGE PURRS PUSHY PUTTY PYLON PYRES QUADS QUAFF QUALM
QUARK QUART QUASH QUAYS QUELL QUERY QUIPS QUIRK QUITS QUOIT QUOTA RABBI RABID RACED RACER RACES
RACKS RADII RADON RAFTS RAGED RAGES RAIDS RAILS RAINS RAJAS RAKED RAKES RAMPS RANGY RANKS RANTS
RARER RASPS RASPY RATED RATES RAVED RAVER RAVES RAWER RAYON RAZED RAZES READS REAMS REAPS REARS
REBUS RECAP RECUR REDID REEDS REEDY REEFS REEKS REELS REFIT REHAB REIGN REINS REMIT REMIX RENAL
RENTS REPAY REPEL RERAN RERUN RESET RESIN RESTS RETRO RETRY REUSE REVEL REVUE RHEAS RHINO RIALS
RICKS RIDES RIFFS RIFTS RIGOR RILED RILES RIMES RINDS RINGS RINKS RIOTS RIPER RISES RISKS RISKY
RITES RITZY RIVEN RIVET ROACH ROADS ROAMS ROANS ROARS ROBES ROCKS ROGER ROLES ROLLS ROMPS ROOFS
ROOKS ROOMS ROOMY ROOST ROOTS ROPED ROPES ROSES ROTAS ROTOR ROUGE ROUSE ROUTS ROVER ROWDY ROWED
ROWER RUDDY RUDER RUFFS RUGBY RUING RUINS RULED RULES RUMOR RUMPS RUNES RUNGS RUNNY RUNTS RUPEE
RURAL RUSES RUSKS RUSTS SABER SABLE SABRE SACKS SADLY SAFER SAGAS SAGES SAILS SAINT SAITH SALES
SALON SALSA SALTS SALVE SALVO SAMBA SANDS SANER SAPPY SARIS SASSY SATED SATES SATIN SATYR SAUCY
SAUNA SAVED SAVER SAVES SAVOR SAVVY SAWED SCABS SCALD SCALP SCALY SCAMP SCAMS SCANS SCANT SCARS
SCION SCOFF SCOOT SCOPE SCORN SCOWS SCRAM SCREE SCUBA SCUDS SCUFF SCULL SCUMS SEALS SEAMS SEARS
SEATS SECTS SEDAN SEDGE SEEDS SEEDY SEEKS SEEMS SEEPS SEERS SELLS SEMIS SENDS SEPAL SEPIA SERFS
SERUM SETUP SEVER SEWED SEWER SHAGS SHAHS SHAKY SHALE SHALT SHAMS SHANK SHARD SHEAF SHEAR SHEDS
SHEEN SHEIK SHIER SHIMS SHINS SHIPS SHIRE SHIRK SHOAL SHOES SHOOS SHOPS SHORN SHOTS SHOWS SHOWY
SHRED SHREW SHUCK SHUNS SHUNT SHUSH SHUTS SHYLY SIDED SIDES SIDLE SIEGE SIEVE SIFTS SIGHS SIGMA
SIGNS SILKS SILKY SILLS SILOS SILTS SILTY SINES SINEW SINGE SINGS SINKS SINUS SIRED SIRES SISAL
SITAR SITED SITES SIXES SIZED SIZES SKEIN SKEWS SKIDS SKIED SKIER SKIES SKIFF SKIMP SKIMS SKINS
SKIPS SKITS SKUAS SKULK SLABS SLACK SLAGS SLAIN SLAKE SLAMS SLAPS SLATS SLAVE SLAWS SLAYS SLEDS
SLEWS SLICK SLIER SLIMS SLIMY SLIPS SLITS SLOBS SLOES SLOGS SLOOP SLOPS SLOSH SLOTS SLOWS SLUGS
SLUMS SLUNG SLUNK SLURP SLURS SLUSH SLYLY SMELT SMITE SMITH SMOCK SMOKY SMOTE SMUTS SNAFU SNAGS
SNAKY SNAPS SNIDE SNIPE SNIPS SNOBS SNOOP SNOUT SNOWS SNOWY SNUBS SNUCK SNUFF SOAKS SOAPS SOAPY
SOARS SOCKS SODAS SOFAS SOGGY SOILS SOLES SOLOS SONAR SONGS SONIC SOOTS SOOTY SOPPY SORER SORTS
SOULS SOUPS SOUPY SOURS SOWED SOWER SPAMS SPANK SPANS SPARS SPASM SPATE SPATS SPAWN SPAYS SPECK
SPECS SPELT SPEWS SPIED SPIEL SPIES SPIKY SPILT SPINS SPINY SPITE SPITS SPLAT SPLAY SPOOF SPOOK
SPORE SPOTS SPRAT SPREE SPRIG SPUDS SPURN SPURS SPURT SQUAB SQUAT STABS STAGS STAID STANK STARK
STARS STASH STAVE STAYS STEAD STEED STEIN STEMS STEPS STEWS STIES STILE STILT STINK STINT STIRS
STOAT STOIC STOKE STOMP STONY STOPS STORK STOWS STREW STRUM STRUT STUBS STUDS STUNK STUNS SUAVE
SUCKS SUDSY SUEDE SUING SUITE SUITS SULKS SULKY SULLY SUMAC SUNUP SURER SURFS SURLY SUSHI SWABS
SWAGS SWAMI SWANS SWAPS SWATH SWATS SWAYS SWIGS SWILL SWIMS SWINE SWISH SWOON SWORN SYNOD TABBY
TACIT TACKS TACKY TACOS TAFFY TAILS TAINT TAKER TALCS TALES TALKS TALLY TALON TAMED TAMER TAMES
TAMPS TANGO TANGS TANGY TANKS TAPED TAPER TAPES TAPIR TARDY TARES TARNS TAROS TAROT TARPS TARRY
TARTS TASKS TATTY TAUNT TAUPE TAWNY TAXED TAXES TAXIS TEAKS TEALS TEAMS TEARS TEARY TEATS TEDDY
TEEMS TEENS TEENY TELLS TEMPO TENDS TENET TENON TENOR TENTS TEPEE TEPID TERMS TERNS TERSE TESTS
TESTY TEXTS THAWS THEFT THETA THINE THINS THONG THROB THRUM THUDS THUGS THYME TIARA TIBIA TICKS
TIDES TIERS TIFFS TILED TILES TILTS TIMED TIMES TINES TINGE TINNY TINTS TIPSY TIRED TIRES TITAN
TITHE TOADS TOFUS TOGAS TOILS TOLLS TOMBS TOMES TONED TONES TONGS TONIC TONNE TOOLS TOOTS TOPAZ
TORSO TORTS TOTED TOTEM TOTES TOURS TOUTS TOWED TOWNS TOXIC TOXIN TOYED TRACT TRAIT TRAMP TRAMS
TRAPS TRAWL TRAYS TREES TREKS TRIAD TRICE TRIED TRIES TRIKE TRILL TRIMS TRIOS TRIPE TRIPS TRITE
TROPE TROTS TROVE TRUCE TRUER TRUMP TRUSS TSARS TUBAS TUBBY TUBER TUBES TUCKS TUFTS TUMMY TUMOR
TUNAS TUNED TUNER TUNES TUNIC TURBO TURFS TURNS TUSKS TUTUS TUXES TWAIN TWANG TWEAK TWEED TWEET
TWIGS TWINE TWINS TYING TYKES TYPED TYPES TYPOS TYRES TYROS UDDER ULCER ULNAS ULTRA UMBER UMBRA
UNBAR UNCAP UNCUT UNDID UNDUE UNFED UNFIT UNIFY UNITS UNLIT UNMET UNPIN UNSET UNWED UNZIP UPEND
URGED URGES USAGE USERS USING USURP USURY VALES VALET VALOR VAMPS VANES VAPID VASES VEALS VEERS
VEGAN VEILS VEINS VELDS VENTS VENUE VERBS VERGE VERVE VESTS VEXED VEXES VIALS VIBES VICAR VICES
VIEWS VIGIL VIGOR VILER VINES VINYL VIOLS VIPER VIRAL VIRUS VISAS VISOR VISTA VIXEN VODKA VOGUE
VOIDS VOLES VOLTS VOMIT VOTED VOTER VOTES VOUCH VOWED VYING WACKY WADED WADER WADES WADIS WAFTS
WAGED WAGER WAGES WAIFS WAILS WAITS WAIVE WAKEN WAKES WALKS WALLS WALTZ WANDS WANED WANES WANLY
WANTS WARDS WARES WARMS WARNS WARPS WARTS WASPS WATTS WAVED WAVES WAXED WAXEN WAXES WEALS WEANS
WEARS WEEDS WEEDY WEEKS WEEPS WEFTS WEIRS WELDS WELLS WELTS WHACK WHARF WHELK WHELP WHETS WHEYS
WHIFF WHIMS WHIPS WHIRR WHIRS WHOOP WHORL WICKS WIDEN WIDER WIELD WILDS WILES WILLS WILTS WIMPS
WIMPY WINCH WINDS WINES WINGS WINKS WIPED WIPER WIPES WIRED WIRES WISER WISPS WISPY WIVES WOKEN
WOLFS WOMBS WONKY WOODS WOODY WOOED WOOFS WOOLS WOOLY WOOZY WORDS WORDY WORKS WORMS WOWED WRACK
WRAPS WREAK WRENS WREST WRIER WRING WROTH WRUNG WRYLY XENON XYLEM YAHOO YANKS YARDS YARNS YAWLS
YAWNS YEARS YELLS YELPS YETIS YIKES YODEL YOGIS YOKED YOKEL YOKES YOLKS YOWLS YUCCA YUCKY YULES
YUMMY YURTS ZEBUS ZEROS ZESTS ZESTY ZETAS ZILCH ZINGS ZIPPY ZONAL ZONED ZONES ZOOMS

ABACUS ABASED ABASES ABATED ABATES ABBEYS ABBOTS ABETED ABIDED ABIDES ABLAZE ABLEST ABLOOM ABODES
ABORTS ABOUND ABRUPT ABSURD ABUSED ABUSES ABUTED ACCEDE ACCESS ACCRUE ACHING ACIDIC ACORNS ACTING
ACTORS ADAGES ADAPTS ADDERS ADDING ADEPTS ADHERE ADMITS ADOBES ADOPTS ADORED ADORES ADORNS ADRIFT
ADROIT ADULTS AERIAL AFFAIR AFFIRM AFRESH AGATES AGAVES AGENDA AGENTS AGHAST AGREED AGREES AIDERS
AIDING AILING AIMING AIRIER AIRING AISLES ALARMS ALBEIT ALBUMS ALCOVE ALDERS ALERTS ALIBIS ALIENS
ALIGHT ALIGNS ALLAYS ALLEGE ALLEYS ALLIED ALLIES ALLOWS ALLOYS ALLUDE ALLURE ALPACA ALPHAS ALPINE
ALTARS ALTERS AMAZED AMAZES AMBLED AMBLES AMENDS AMIDST AMIGOS AMULET AMUSED AMUSES ANGELS ANGERS
ANGLED ANGLER ANGLES ANIMES ANKLES ANNOYS ANTHEM ANTICS ANVILS ANYHOW AORTAS APATHY APEXES APHIDS
APIECE APPEND APPLES APPLET APRONS APTEST ARBORS ARCADE ARCANE ARCHED ARCHER ARCHES ARCING ARDENT
ARDORS ARENAS ARGENT ARGONS ARGUED ARGUES ARISEN ARISES ARMADA ARMFUL ARMIES ARMING AROMAS AROUSE
ARRAYS ARROWS ARTFUL ASCEND ASCENT ASCOTS ASKING ASPENS ASPICS ASPIRE ASSAIL ASSAYS ASSENT ASSERT
ASSESS ASSETS ASSIGN ASSURE ASTERN ASTERS ASTRAY ASTUTE ATOLLS ATOMIC ATONED ATONES ATTAIN ATTEST
ATTICS ATTIRE AUDITS AUGERS AUGUST AURORA AVAILS AVATAR AVENGE AVERED AVERTS AVIARY AVOIDS AVOWED
AWAITS AWAKEN AWARDS AWEIGH AWHILE AWNING AXIOMS BABBLE BABIED BABIES BABOON BACKED BACKER BADGES
BAFFLE BAGELS BAGGED BAILED BAIRNS BAITED BAKERS BAKING BALDER BALERS BALING BALKED BALLED BALLOT
BALSAS BANDED BANGED BANGER BANGLE BANJOS BANKED BANNED BANTER BARBED BAREST BARGES BARING BARKED
BARONS BARRED BARREN BARTER BASALT BASHED BASHES BASING BASINS BASKED BASSES BASTED BASTES BATHED
BATHER BATHES BATONS BATTED BATTER BAUBLE BAWLED BAYING BAYOUS BAZAAR BEADED BEAGLE BEAMED BEARDS
BEARER BEASTS BEATER BEDBUG BEDDED BEDLAM BEEPED BEFALL BEFELL BEFITS BEGETS BEGGAR BEGGED BEGINS
BEHALF BEHELD BEHOLD BEINGS BELIED BELIES BELLES BELLOW BELTED BEMOAN BENIGN BERATE BEREFT BERETS
BERTHS BESTOW BETRAY BEVELS BEVIES BEWARE BIASES BICKER BIDETS BIGGER BIKERS BIKING BILGES BILKED
BILLED BINARY BINDER BINGED BINGES BINNED BIOMES BIPEDS BIRTHS BISTRO BITING BITTEN BLADES BLAMED
BLAMES BLANCH BLANKS BLARED BLARES BLASTS BLAZED BLAZER BLAZES BLEACH BLEATS BLEEDS BLENDS BLIGHT
BLIMPS BLINDS BLINKS BLITHE BLOATS BLOCKS BLOKES BLONDE BLOODS BLOODY BLOOMS BLOWER BLUEST BLUFFS
BLUNTS BLURBS BLURRY BLURTS BOARDS BOASTS BOATED BOBBED BOBBIN BOBCAT BODICE BODIES BODILY BODING
BOGEYS BOGGLE BOILED BOLDER BOLDLY BOLTED BOMBED BOMBER BONDED BONGOS BONIER BONING BOOING BOOKED
BOOMED BOOSTS BOOTED BOOTHS BORING BOSOMS BOSSED BOSSES BOTANY BOUGHS BOUNCY BOUNDS BOUNTY BOVINE
BOWERS BOWING BOWLED BOWLER BOXERS BOXING BOYISH BRACED BRACES BRAIDS BRAINS BRAINY BRAKED BRAKES
BRANDS BRANDY BRASSY BRAVED BRAVER BRAVES BRAWLS BRAWNS BRAWNY BRAZEN BREACH BREADS BREAKS BREEDS
BREWED BREWER BRIARS BRIBED BRIBES BRICKS BRIDES BRIDLE BRINES BRINGS BRINKS BROACH BROILS BROKER
BROOCH BROODS BROOKS BROOMS BROWNS BRUTAL BRUTES BUBBLY BUCKED BUDDED BUDGED BUDGES BUFFED BUFFER
BUFFET BUGGED BUGLER BUGLES BUILDS BULGED BULGES BULKED BULLET BUMBLE BUMMED BUMPED BUMPER BUNGLE
BUNKED BUNKER BUNTED BUOYED BURBLE BURGER BURGLE BURIED BURIES BURNED BURNER BURPED BURSTS BUSHES
BUSIER BUSILY BUSING BUSTED BUSTLE BUTTES BUYERS BUYING BUZZED BUZZER BUZZES BYPASS CABINS CABLED
CABLES CACAOS CACHED CACHES CACKLE CACTUS CADETS CAGING CAIRNS CAJOLE CAKING CALLED CALLER CALMED
CALMER CALMLY CALVES CAMELS CAMEOS CAMPED CAMPUS CANALS CANARY CANCEL CANDID CANINE CANING CANNED
CANOES CANONS CANOPY CANTER CAPERS CAPPED CARAFE CARATS CARDED CARERS CARESS CARING CAROLS CARPED
CARTED CARVED CARVER CARVES CASHED CASHES CASING CASINO CASKET CASTER CASTES CATCHY CATERS CATNIP
CAUSED CAUSES CAVING CEASED CEASES CEDARS CEDING CELLOS CENSOR CHAFED CHAFES CHAFFS CHAINS CHAIRS
CHALET CHALKS CHALKY CHAMPS CHANTS CHARMS CHARTS CHASED CHASER CHASES CHASMS CHASTE CHATTY CHEATS
CHECKS CHEEKS CHEEKY CHEERS CHEERY CHEESY CHERUB CHESTS CHEWED CHICKS CHIDED CHIDES CHIEFS CHILIS
CHILLS CHIMED CHIMES CHIMPS CHINKS CHIRPS CHIVES CHOICE CHOIRS CHOKED CHOKES CHOMPS CHOOSE CHOOSY
CHOPPY CHORDS CHORES CHROME CHUBBY CHUCKS CHUNKS CHUNKY CHURNS CHUTES CIGARS CINDER CIPHER CITIES
CITING CIVETS CLACKS CLAIMS CLAMMY CLAMPS CLANGS CLANKS CLASPS CLASSY CLAUSE CLAWED CLEANS CLEARS
CLEATS CLEFTS CLENCH CLERKS CLICKS CLIFFS CLIMBS CLIMES CLINCH CLINGS CLINKS CLIQUE CLOAKS CLOCKS
CLONED CLONES CLOSED CLOSER CLOSES CLOTHS CLOUDS CLOUTS CLOVES CLOWNS CLUCKS CLUING CLUMPS COARSE
COASTS COATED COAXED COAXES COBALT COBBLE COBRAS COCKED COCOON CODDLE CODING COERCE COFFER COFFIN
COILED COINED COLDER COLDLY COLLIE COLONS COLORS COMBAT COMBED COMBOS COMELY COMETS COMICS COMING
COMMAS COMMIT COMPEL COMPLY CONCUR CONDOR CONDOS CONFER CONNED CONVEY CONVOY COOING COOKED COOKER
COOLED COOLER COOLLY COPIED COPIER COPIES COPING COPPED COPSES CORALS CORGIS CORING CORKED CORNET
CORRAL COSIER COSMOS COUGAR COUGHS COUNTS COUPES COUPON COURTS COVENS COVERS COVETS COWERS COWING
COWPOX COYEST COZIER CRACKS CRAFTS CRAFTY CRAGGY CRAMPS CRANED CRANES CRANKS CRANKY CRANNY CRATES
CRAVED CRAVES CRAWLS CRAZES CREAKS CREAKY CREAMS CREAMY CREASE CREDOS CREEDS CREEKS CREELS CREEPS
CREEPY CREPES CRESTS CREWED CRIERS CRIMES CRIMPS CRINGE CRISPY CROAKS CROCKS CRONES CROOKS CROONS
CROWDS CROWED CROWNS CRUDER CRUETS CRUMBS CRUMMY CRUNCH CRUSTS CRUSTY CRUXES CRYING CRYPTS CUBING
CUBITS CUCKOO CUDDLY CUFFED CULLED CUPPED CURBED CURDLE CURFEW CURING CURIOS CURLED CURSED CURSES
CURSOR CURTER CURVED CURVES CUTEST CUTIES CUTLET CUTTER CYCLED CYCLES CYGNET CYMBAL CYNICS DABBED
DABBLE DAFTER DAGGER DAHLIA DAINTY DAISES DAMMED DAMNED DAMPED DAMPEN DAMPER DAMSEL DANCED DANCES
DANKER DAPPER DAPPLE DARING DARKEN DARKER DARKLY DARNED DARTED DASHED DASHER DASHES DATING DAUNTS
DAWDLE DAWNED DAZING DEADLY DEAFEN DEAFER DEARER DEARLY DEARTH DEBITS DEBRIS DEBTOR DEBUGS DEBUTS
DECALS DECAYS DECEIT DECKED DECODE DECOYS DECREE DEDUCE DEDUCT DEEMED DEEPEN DEEPER DEFACE DEFECT
DEFIED DEFIES DEFORM DEFTER DEFTLY DEFUSE DEIGNS DELAYS DELTAS DELUDE DELUGE DELUXE DELVED DELVES
DEMISE DEMONS DEMURE DENIAL DENIED DENIES DENIMS DENOTE DENSER DENTAL DENTED DEPLOY DEPORT DEPOSE
DEPOTS DEPTHS DEPUTY DERAIL DERIDE DERIVE DETACH DETAIN DETEST DETOUR DEVILS DEVISE DEVOTE DEVOUT
DEWIER DIALED DIAPER DICING DIETED DIGEST DIGGER DIGITS DILATE DILUTE DIMMED DIMMER DIMPLE DIMWIT
DINERS DINGED DINGHY DINGOS DINING DINNED DIODES DIPPED DIPPER DIREST DIRGES DISARM DISCOS DISHED
DISHES DISMAL DISMAY DISPEL DITHER DIVANS DIVERS DIVINE DIVING DIVOTS DOCILE DOCKED DOCKER DOCKET
DODGED DODGES DOFFED DOGMAS DOLING DOLLOP DOMAIN DOMINO DONNED DONORS DONUTS DOOMED DORIES DOSING
DOTING DOTTED DOUBLY DOUBTS DOURER DOUSED DOUSES DOWELS DOWNED DOWSED DOWSES DOZENS DOZING DRAFTS
DRAINS DRAKES DRAMAS DRAPED DRAPES DRAWLS DREADS DREAMS DREAMT DREAMY DREARY DREDGE DRENCH DRESSY
DRIEST DRIFTS DRILLS DRINKS DRIVEN DRIVES DROIDS DRONED DRONES DROOLS DROOPS DROWNS DROWSY DRUIDS
DRUNKS DRYADS DRYERS DRYING DUBBED DUCKED DUELED DULLED DULLER DUMBER DUMPED DUNCES DUNKED DUPING
DUSTED DUSTER DUTIES DUVETS DWARFS DWELLS DYEING DYNAMO EAGLES EARNED EARTHS EARTHY EARWIG EASELS
EASIER EASING EATERS EATING EBBING ECHOED ECHOES ECLAIR EDDIED EDDIES EDGIER EDGING EDIBLE EDICTS
EDITED EERIER EERILY EGGING EGRETS EIDERS EIGHTH EIGHTS EJECTS ELATED ELATES ELBOWS ELDERS ELDEST
ELECTS ELIXIR ELOPED ELOPES ELUDED ELUDES EMAILS EMBARK EMBEDS EMBERS EMBLEM EMBRYO EMITED EMOTED
EMOTES ENACTS ENAMEL ENCASE ENCODE ENCORE ENDING ENDOWS ENIGMA ENJOYS ENLIST ENRAGE ENRICH ENROLL
ENSUED ENSUES ENTAIL ENTERS ENTICE ENTITY ENVIED ENVIES ENVOYS ENZYME EPOCHS EQUALS EQUATE EQUINE
ERASED ERASER ERASES ERECTS ERODED ERODES ERRING ERRORS ERUPTS ESCORT ESSAYS ESTERS ETCHED ETCHES
ETHERS ETHICS ETHNIC EVADED EVADES EVENLY EVENTS EVICTS EVOKED EVOKES EXACTS EXALTS EXERTS EXHALE
EXILED EXILES EXISTS EXITED EXPIRE EXTRAS EXUDED EXUDES EXULTS EYEING EYELID FABLES FACADE FACETS
FACIAL FACING FADING FAILED FAINTS FAIRER FAKING FALTER FAMINE FANNED FARCES FARING FARMED FASTED
FASTER FATHOM FATTER FAUCET FAULTS FAULTY FAVORS FAWNED FAXING FAZING FEARED FEASTS FEEBLE FEEDER
FEIGNS FEINTS FEISTY FELINE FELLED FEMURS FENCED FENCES FENDED FENDER FENNEL FERVOR FESTER FEUDED
FEVERS FEWEST FEZZES FIBBED FIBERS FICKLE FIDGET FIELDS FIENDS FIESTA FIGHTS FILERS FILING FILLED
FILLET FILMED FILTHS FILTHY FINALE FINALS FINDER FINELY FINEST FINITE FIORDS FIRING FIRMED FIRMER
FIRMLY FISCAL FISHED FISHER FISHES FITFUL FITTED FITTER FIXERS FIXING FIZZED FIZZES FIZZLE FJORDS
FLABBY FLAILS FLAIRS FLAKED FLAKES FLAMED FLAMES FLANKS FLARED FLARES FLASHY FLASKS FLATLY FLAUNT
FLAWED FLAYED FLECKS FLEECE FLEETS FLESHY FLEXED FLEXES FLICKS FLIERS FLIMSY FLINCH FLINGS FLIRTS
FLOATS FLOCKS FLOODS FLOORS FLOPPY FLORAL FLORET FLOURS FLOUTS FLOWED FLUENT FLUFFS FLUFFY FLUIDS
FLUKES FLUMES FLUNKS FLURRY FLUTES FLUXES FLYERS FOAMED FODDER FOGGED FOILED FOISTS FOLDED FOLIOS
FONDER FONDLY FOOLED FORAGE FORAYS FORBID FORCED FORCES FORDED FORGED FORGES FORKED FORMAT FORMED
FORTES FORUMS FOSTER FOULED FOULER FOUNDS FOXIER FOYERS FRAMED FRAMES FRAUDS FREAKS FREAKY FREEST
FRENZY FRESCO FRIARS FRIDGE FRIEZE FRIGID FRILLS FRILLY FRISKS FRISKY FRIZZY FROCKS FROLIC FRONDS
FRONTS FROSTS FROTHS FROTHY FROWNS FRUGAL FRUITS FRYERS FRYING FUDGED FUDGES FUELED FUGUES FULLER
FUMBLE FUMING FUNDED FUNGUS FURIES FUSING FUSION FUSSED FUSSES FUTILE GABBED GABLES GAFFES GAGGED
GAINED GAITER GALLED GALLEY GAMERS GAMMAS GAMUTS GANDER GANGED GANNET GAPING GARGLE GARISH GARNET
GARRET GARTER GASHED GASHES GASKET GASPED GASSED GAUGED GAUGES GAVELS GAWKED GAZEBO GAZING GEARED
GECKOS GELLED GENDER GENIAL GENIES GENIUS GENRES GEODES GERBIL GEYSER GHOSTS GIANTS GIBBON GIFTED
GIGGED GIGGLY GILDED GIRDED GIRDER GIVERS GIVING GIZMOS GLADES GLANDS GLARED GLARES GLASSY GLAZED
GLAZES GLEAMS GLEANS GLIDED GLIDES GLINTS GLOATS GLOBES GLOSSY GLOVES GLOWED GLOWER GLUING GLYPHS
GNAWED GNOMES GOADED GOLEMS GOLFED GOOFED GOPHER GORGED GORGES GORIER GORING GOSSIP GOTHIC GOUGED
GOUGES GOURDS GRACED GRACES GRADED GRADER GRADES GRAFTS GRAILS GRAINS GRAINY GRANTS GRAPES GRAPHS
GRASPS GRASSY GRATED GRATER GRATES GRATIS GRAVER GRAVES GRAYER GRAZED GRAZES GREASY GREBES GREENS
GREETS GREYER GRIEVE GRILLS GRIMED GRIMES GRINDS GRIPED GRIPES GRISLY GRITTY GROANS GROCER GROGGY
GROOMS GROOVE GROOVY GROPED GROPES GROTTO GROUPS GROUSE GROUTS GROVES GROWER GROWLS GRUBBY GRUDGE
GRUELS GRUMPY GRUNTS GUARDS GUAVAS GUESTS GUIDED GUIDES GUILDS GUILTY GUISES GULLET GULPED GUMBOS
GUMMED GUNNED GURGLE GUSHED GUSHES GUSTED GUTTED GUTTER GUZZLE HABITS HACKED HACKER HAGGLE HAILED
HALEST HALTED HALTER HALVED HALVES HAMPER HANDED HANGAR HARASS HARDEN HARDER HARMED HARPED HASPED
HASSLE HASTEN HATERS HATING HATRED HATTER HAULED HAUNTS HAVENS HAVING HAWKED HAZIER HEADED HEADER
HEALED HEALER HEAPED HEARTH HEARTS HEARTY HEATED HEATHS HEAVED HEAVES HECKLE HECTIC HEDGED HEDGES
HEEDED HEELED HEIFER HEISTS HELPED HEMMED HERALD HERBAL HERDED HERDER HEREBY HEREIN HEROES HEROIC
HERONS HEXING HICCUP HIDING HIGHER HIJACK HIKERS HIKING HINDER HINGED HINGES HINTED HIPPOS HIRING
HISSED HISSES HITHER HITTER HOARDS HOARSE HOAXES HOBBLE HOCKEY HOGGED HOISTS HOLDER HOLIER HOLING
HOLLER HOMAGE HOMELY HOMERS HOMING HONEYS HONING HONKED HONORS HOODED HOODIE HOOKED HOORAY HOOTED
HOOVES HOPING HOPPED HORDES HORNED HORRID HORSES HOSING HOSTED HOSTEL HOTELS HOTTER HOUNDS HOURLY
HOUSED HOUSES HOVELS HOVERS HOWLED HUDDLE HUGEST HUGGED HULKED HUMANE HUMANS HUMBLY HUMMED HUMORS
HUMPED HUNTED HURLED HURRAH HURTLE HUSHED HUSHES HUSKED HUSTLE HYBRID HYDRAS HYENAS HYPHEN HYPING
IBEXES IBISES ICIEST IDEALS IDIOMS IDIOTS IDLERS IDLEST IDLING IDYLLS IGLOOS IGUANA IMAGES IMBUED
IMBUES IMMUNE IMPACT IMPAIR IMPART IMPEDE IMPISH IMPOSE IMPURE INBORN INCHED INCHES INCITE INDENT
INDIGO INDUCE INFECT INFEST INFUSE INGEST INGOTS INJECT INJURY INKIER INKING INLAND INLAYS INLETS
INMATE INNATE INPUTS INSANE INSETS INSOLE INSURE INTACT INTAKE INTENT INTERN INURED INURES INVERT
INVOKE INWARD IODINE IRISES IRKING IRONED IRONIC ISLETS ISSUED ISSUES ITCHED ITCHES JABBED JACKAL
JAGGED JAILED JAMMED JANGLE JARGON JARRED JAUNTS JAUNTY JEERED JERKED JESTED JESTER JETSAM JETTED
JEWELS JIBBED JIBING JIGGED JIGGLE JILTED JINXED JINXES JIVING JOCKEY JOGGED JOGGER JOINED JOINER
JOINTS JOISTS JOKERS JOKING JOLTED JOSTLE JOTTED JOULES JOUSTS JOVIAL JOYOUS JUDGED JUDGES JUICED
JUICES JUMPED JUMPER JUNKED JURIES JURORS JUTTED KARATE KAYAKS KEBABS KEELED KEENER KEENLY KEYING
KICKED KICKER KIDDED KIDNEY KILLED KILLER KIMONO KINDER KINKED KIOSKS KIPPER KISSED KISSES KNACKS
KNAVES KNEADS KNEELS KNELLS KNIVES KNOBBY KNOCKS KNOLLS KNOTTY KOALAS LABELS LABORS LACIER LACING
LACKED LACKEY LADIES LADLED LADLES LAGERS LAGGED LAMENT LAMEST LAMING LANCED LANCES LANDED LAPELS
LAPPED LAPSED LAPSES LAPTOP LARDED LARDER LARGER LASERS LASHED LASHES LASSES LASSOS LASTED LASTLY
LATENT LATHER LATHES LATTER LAUDED LAUGHS LAUREL LAVISH LAWFUL LAXEST LAYERS LAYING LAYOUT LAZIER
LAZING LEAFED LEAKED LEANED LEANER LEAPED LEARNS LEARNT LEASED LEASES LEAVES LEDGER LEDGES LEERED
LEEWAY LEGACY LEGION LEGUME LEMONS LEMURS LENDER LENSES LENTIL LEPERS LESION LESSER LETHAL LEVEES
LEVELS LEVERS LEVIED LEVIES LEWDER LIABLE LIBELS LICKED LIEGES LIFTED LIKENS LIKING LILACS LILIES
LILTED LIMBER LIMITS LIMPED LIMPER LINEAR LINENS LINERS LINING LINKED LINNET LISPED LISTED LITERS
LITHER LITRES LIVENS LIVERS LIVING LLAMAS LOADED LOAFED LOAFER LOANED LOATHE LOAVES LOBBED LOCALS
LOCKED LOCUST LODGED LODGER LODGES LOFTED LOGGED LOGGER LOITER LOLLED LONERS LONGED LONGER LOOKED
LOOMED LOOPED LOOSED LOOSER LOOSES LOOTED LOPING LOPPED LORDLY LOSERS LOSING LOSSES LOTION LOUDER
LOVERS LOVING LOWERS LOWEST LUGGED LULLED LUMBER LUMPED LUNGED LUNGES LUPINE LUPINS LURING LURKED
LUSHER LUSTED LUXURY LYNXES LYRICS MACAWS MACROS MADAMS MADCAP MADDEN MADDER MAGMAS MAGPIE MAILED
MAIMED MAJORS MAKERS MAKING MALICE MAMBAS MANGLE MANIAS MANNED MANORS MANSES MANTEL MANTLE MAPLES
MAPPED MARINA MARKED MARMOT MAROON MARRED MARROW MARSHY MARTEN MARTYR MARVEL MASCOT MASHED MASHES
MASKED MASONS MASSED MASSES MATING MATRIX MATURE MAXIMS MAYHEM MAYORS MEAGER MEANER MEASLY MEDALS
MEDDLE MEDIAN MEDICS MEDLEY MEEKER MEEKLY MELDED MELONS MELTED MENACE MENDED MENTOR MEOWED MERGED
MERGER MERGES MERITS MESHED MESHES METALS METERS METRES METROS METTLE MEWLED MIDDAY MIDGES MIDWAY
MILDER MILDEW MILDLY MILKED MILLED MILLER MIMICS MIMING MINCED MINCES MINDED MINERS MINING MINNOW
MINORS MINTED MINXES MIRAGE MIRING MISERS MISERY MISFIT MISHAP MISLAY MISLED MISSED MISSES MISTED
MISUSE MITERS MIXERS MIXING MOANED MOBBED MOBILE MOCHAS MOCKED MODELS MODEMS MODULE MOGULS MOLARS
MOLDED MOLTED MOLTEN MONTHS MOOING MOORED MOPEDS MOPING MOPPED MORALE MORALS MORBID MORELS MORONS
MOROSE MORSEL MORTAL MORTAR MOSQUE MOSSES MOTELS MOTIFS MOTIVE MOTLEY MOTORS MOULDS MOULTS MOUNDS
MOUNTS MOURNS MOUTHS MOVERS MOVIES MOVING MOWERS MOWING MUCKED MUFFED MUFFLE MUGGED MULLED MURALS
MUSHED MUSHES MUSING MUSSEL MUSTER MUTANT MUTATE MUTING MUTINY MUTTON MUTUAL MUZZLE MYRIAD MYSTIC
MYTHIC NABBED NADIRS NAGGED NAILED NAMING NAPPED NAUGHT NAUSEA NAVELS NAVIES NEARED NEARER NEATER
NEBULA NEEDED NEGATE NEIGHS NERVES NESTED NESTLE NETHER NETTED NETTLE NEURON NEWEST NICEST NICETY
NICHES NICKED NIGHTS NINJAS NIPPED NOBLER NODDED NOISES NOMADS NOOSES NOSIER NOSING NOTIFY NOTING
NOVELS NOVICE NOZZLE NUANCE NUDGED NUDGES NUMBED NURSED NURSES NUTMEG NUZZLE NYLONS NYMPHS OBEYED
OBLIGE OBLONG OBTUSE OCCURS OCEANS OCHRES OCTAVE OCTETS ODDEST ODDITY ODIOUS ODOURS OFFERS OFFSET
OGLING OILERS OILIER OILING OKAYED OLDEST OLIVES OMEGAS OMELET OMITED ONIONS ONLINE ONWARD ONYXES
OOZIER OOZING OPAQUE OPENED OPENER OPENLY OPERAS OPINED OPINES OPTICS OPTING OPUSES ORACLE ORATES
ORATOR ORBITS ORDEAL ORDERS ORGANS ORIENT ORIOLE ORNATE ORPHAN ORYXES OSIERS OSPREY OTTERS OUNCES
OUSTED OUTDID OUTING OUTLAW OUTPUT OUTRAN OUTRUN OUTSET OUTWIT OVERDO OVERLY OWLETS OWNERS OWNING
OXIDES OZONES PACERS PACIFY PACING PACKED PACKER PADDED PADRES PAGANS PAGERS PAGING PAGODA PAINED
PAINTS PAIRED PALEST PALING PALLED PALLID PALMED PALTRY PANDAS PANELS PANTED PAPAYA PAPERS PARING
PARITY PARKAS PARKED PARLEY PARLOR PAROLE PARSED PARSES PARSON PARTED PASSED PASSES PASTED PASTEL
PASTES PASTOR PATCHY PATENT PATIOS PATROL PATRON PATTED PAUPER PAUSED PAUSES PAVING PAWING PAWNED
PAYEES PAYERS PAYING PEAKED PEALED PEARLS PEARLY PECANS PECKED PEDALS PEDDLE PEEING PEEKED PEELED
PEEPED PEERED PEEVED PEEVES PEGGED PELLET PELTED PENNED PEPPED PERILS PERISH PERKED PERMED PERMIT
PERTER PERUSE PESTER PESTLE PETALS PETITE PETROL PETTED PEWTER PHASED PHASES PHOBIA PHONED PHONES
PHOTOS PIANOS PICKED PICKER PICKET PIECED PIECES PIGGED PILFER PILING PILOTS PINCER PINGED PINING
PINKER PINNED PIPERS PIPING PIQUED PIQUES PISTOL PISTON PITIED PITIES PITTED PIVOTS PIXELS PIXIES
PIZZAS PLACED PLACES PLACID PLAGUE PLAIDS PLAINS PLAITS PLANED PLANES PLANKS PLANTS PLAQUE PLASMA
PLATED PLATES PLAYED PLAZAS PLEADS PLEATS PLIANT PLIERS PLINTH PLOVER PLOWED PLUCKS PLUCKY PLUMBS
PLUMES PLUMPS PLUNKS PLURAL PLYING PODIUM POETIC POINTS POINTY POISED POISES POKERS POKING POLKAS
POLLED POLYPS POMPOM PONCHO PONIES POOLED POORER POORLY POPLAR POPPED PORING POROUS PORTLY POSERS
POSHER POSING POSSES POSSUM POSTAL POSTED POTENT POTTED POTTER POUNDS POURED POUTED POWERS PRANCE
PRANKS PRAWNS PRAYED PRAYER PREENS PREFER PREFIX PREYED PRICED PRICES PRICKS PRIDED PRIDES PRIMED
PRIMER PRIMES PRIMPS PRINTS PRISMS PRISSY PRIZED PRIZES PROBED PROBES PROMPT PRONGS PROOFS PROPEL
PROTON PROVED PROVES PROWLS PRUNED PRUNES PRYING PSALMS PUCKER PUFFED PUFFIN PUKING PULLED PULPED
PULPIT PULSAR PULSED PULSES PUMPED PUNIER PUNNED PUNTED PUPILS PURELY PUREST PURGED PURGES PURIFY
PURITY PURRED PURSED PURSES PURSUE PUSHED PUSHES PUTRID PYLONS PYTHON QUACKS QUAFFS QUAILS QUAINT
QUAKED QUAKES QUALMS QUARKS QUARTS QUEASY QUEENS QUELLS QUENCH QUESTS QUEUED QUEUES QUICHE QUILLS
QUILTS QUIRKS QUIRKY QUOITS QUOTAS QUOTED QUOTES RABBIS RABBLE RACERS RACIAL RACIER RACING RACKED
RADARS RADIOS RADIUS RAFFLE RAFTED RAFTER RAGGED RAGING RAIDED RAIDER RAILED RAINED RAISED RAISES
RAKING RAMMED RAMPED RANCID RANDOM RANGED RANGES RANKED RANKER RANKLE RANSOM RANTED RAPIER RAPPED
RAPTOR RAREST RASCAL RASHER RASHLY RASPED RATIFY RATING RATION RATIOS RAVAGE RAVENS RAVERS RAVINE
RAVING RAWEST RAZING RAZORS REACTS REALMS REAMED REAPED REAPER REARED REBATE REBELS REBOOT REBUFF
REBUKE RECAPS RECEDE RECESS RECKON RECOIL RECTOR REDDER REDEEM REDOES REDONE REEKED REELED REFERS
REFLEX REFUGE REFUND REFUTE REGAIN REGENT REGIME REGRET REHEAT REIGNS REINED REJOIN RELAYS RELENT
RELICS RELIED RELIES RELISH RELIVE RELOAD REMISS RENAME RENDER RENEWS RENTAL RENTED RENTER REOPEN
REPAID REPAYS REPEAL REPENT REPLAY REREAD RESELL RESENT RESETS RESIDE RESIGN RESINS RESOLD RESTED
RESUME RETAIL RETAKE RETELL RETOLD RETORT REUSED REUSES REVELS REVERE REVERT REVIVE REVOKE REVOLT
REVUES REVVED REWIND RHINOS RHYMED RHYMES RIBBED RICHER RICHLY RIDDEN RIDERS RIDGES RIDING RIFFED
RIFLED RIFLES RIGGED RIGHTS RILING RIMMED RINSED RINSES RIPENS RIPEST RIPPED RISING RISKED RITUAL
RIVALS RIVERS RIVETS ROAMED ROARED ROASTS ROBBED ROBINS ROBOTS ROBUST ROCKED ROCKER RODENT RODEOS
ROGUES ROLLED ROMPED ROOKIE ROOSTS ROOTED ROPING ROSIER ROSTER ROTORS ROTTED ROUNDS ROUSED ROUSES
ROUTED ROUTER ROUTES ROVERS ROWERS ROWING RUBBED RUBBLE RUBIES RUDDER RUDELY RUDEST RUEFUL RUFFLE
RUINED RULERS RULING RUMORS RUNWAY RUSHED RUSHES RUSTED SABERS SABLES SABRES SACHET SACKED SADDER
SAFARI SAFEST SAGGED SAILED SAINTS SALADS SALARY SALONS SALOON SALSAS SALTED SALVED SALVES SALVOS
SAMBAS SANDED SANEST SANITY SAPPED SASHES SATING SATINS SATIRE SATYRS SAUCES SAUNAS SAVAGE SAVANT
SAVERS SAVING SAVIOR SAVORS SAVORY SAWING SAYING SCALDS SCALED SCALES SCALPS SCAMPS SCANTY SCARAB
SCARED SCARES SCENES SCENIC SCENTS SCIONS SCOFFS SCOLDS SCONES SCOOPS SCOOTS SCOPED SCOPES SCORED
SCORES SCORNS SCOURS SCOUTS SCOWLS SCRAMS SCRAPS SCRAWL SCREES SCREWS SCROLL SCRUBS SCUFFS SCULLS
SCURRY SCYTHE SEABED SEALED SEARED SEATED SEAWAY SECTOR SEDANS SEDGES SEEDED SEEING SEEKER SEEMED
SEEPED SEESAW SEETHE SEIZED SEIZES SELVES SENATE SENDER SENSED SENSES SENTRY SEPALS SEQUEL SEQUIN
SERIES SERMON SERUMS SERVED SERVER SERVES SETTER SETUPS SEVENS SEVERS SEWERS SEWING SHABBY SHACKS
SHADED SHADES SHAFTS SHAGGY SHAKEN SHAKER SHAKES SHALES SHAMED SHAMES SHANKS SHANTY SHAPED SHAPES
SHARDS SHARED SHARES SHARKS SHAVED SHAVES SHAWLS SHEARS SHEATH SHEENS SHEETS SHEIKS SHELLS SHIEST
SHIFTS SHIFTY SHINED SHINES SHIRES SHIRKS SHIRTS SHOALS SHOCKS SHODDY SHOOED SHOOTS SHORED SHORES
SHORTS SHOUTS SHOVED SHOVES SHOWED SHRANK SHREDS SHREWD SHREWS SHRILL SHROUD SHRUBS SHRUGS SHRUNK
SHUCKS SHUNTS SICKEN SICKER SICKLE SICKLY SIDING SIDLED SIDLES SIEGES SIESTA SIEVED SIEVES SIFTED
SIGHED SIGHTS SIGMAS SIGNED SILICA SILKEN SILTED SINEWS SINFUL SINGED SINGES SINKER SINNED SINNER
SIPPED SIRENS SIRING SITARS SITING SITTER SIZING SKATED SKATER SKATES SKEINS SKEWED SKEWER SKIERS
SKIFFS SKIING SKILLS SKIMPS SKIMPY SKINNY SKIRTS SKULKS SKULLS SKUNKS SLACKS SLAKED SLAKES SLALOM
SLANTS SLATED SLATES SLAVED SLAVES SLAYER SLEAZY SLEEPS SLEETY SLEUTH SLEWED SLICED SLICES SLICKS
SLIDER SLIDES SLIEST SLIGHT SLINGS SLIVER SLOGAN SLOOPS SLOPED SLOPES SLOPPY SLOTHS SLOUCH SLOWED
SLOWER SLUDGE SLUICE SLUMPS SLURPS SLUSHY SMACKS SMARTS SMEARS SMELLS SMELLY SMELTS SMILED SMILES
SMIRKS SMITHS SMOCKS SMOKED SMOKER SMOKES SMUDGE SMUGLY SNACKS SNAILS SNAKED SNAKES SNAPPY SNARED
SNARES SNARLS SNAZZY SNEAKS SNEAKY SNEERS SNIFFS SNIPED SNIPES SNOOPS SNOOTY SNORED SNORES SNORTS
SNOUTS SNOWED SNUFFS SNUGLY SOAKED SOAPED SOARED SOBBED SOCKED SODDEN SODIUM SOFTER SOILED SOLACE
SOLDER SOLELY SOLIDS SOLVED SOLVES SOMBER SONARS SONATA SONNET SOONER SOPPED SORBET SORELY SOREST
SORREL SORROW SORTED SOUNDS SOURED SOURER SOWERS SOWING SPACED SPACES SPADES SPANKS SPARED SPARES
SPARKS SPARSE SPASMS SPATES SPAWNS SPAYED SPEAKS SPEARS SPECKS SPEEDS SPEEDY SPELLS SPENDS SPEWED
SPHINX SPICED SPICES SPIGOT SPIKED SPIKES SPILLS SPINES SPIRES SPITED SPITES SPLATS SPLAYS SPLICE
SPLINT SPLITS SPOILS SPOKES SPONGY SPOOKS SPOOKY SPOOLS SPOONS SPORES SPORTS SPORTY SPOTTY SPOUSE
SPOUTS SPRAIN SPRATS SPRAWL SPRAYS SPREES SPRIER SPRIGS SPRITE SPRUNG SPURNS SPURTS SPYING SQUABS
SQUADS SQUALL SQUATS SQUAWK SQUIDS SQUIRE SQUIRM SQUIRT SQUISH STACKS STAFFS STAGED STAGES STAINS
STAIRS STAKED STAKES STALER STALKS STALLS STAMPS STANDS STANZA STAPLE STARCH STARED STARES STARRY
STARTS STATED STATES STATIC STATUS STAVED STAVES STAYED STEADS STEAKS STEALS STEAMS STEAMY STEEDS
STEELS STEELY STEEPS STEERS STEINS STENCH STEREO STEWED STICKS STIFLE STILES STILTS STINGS STINGY
STINKS STINKY STINTS STOATS STOCKS STOCKY STOICS STOKED STOKES STOMPS STONED STONES STOOLS STOOPS
STORED STORES STORKS STORMS STOVES STOWED STRAPS STRATA STRAWS STRAYS STREWN STREWS STRIFE STRIPS
STRIVE STRODE STROVE STRUMS STRUNG STRUTS STUBBY STUCCO STUFFS STUFFY STUMPS STUNTS STUPID STYLED
STYLES SUBBED SUBDUE SUBMIT SUBTLY SUBURB SUBWAY SUCKED SUCKER SUEDES SUFFIX SUGARS SUGARY SUITED
SUITES SUITOR SULFUR SULKED SULLEN SULTAN SULTRY SUMMED SUNDAE SUNDER SUNDRY SUNKEN SUNLIT SUNNED
SUNRAY SUPPED SUPPLE SUREST SURFED SURFER SURGED SURGES SVELTE SWAMIS SWAMPS SWAMPY SWARMS SWATHS
SWAYED SWEARS SWEATS SWEATY SWEEPS SWEETS SWELLS SWIFTS SWILLS SWINGS SWIPED SWIPES SWIRLS SWOONS
SWOOPS SWORDS SYNODS SYNTAX SYRUPS SYRUPY TABLED TABLES TACKED TAGGED TAILED TAINTS TAKERS TALKED
TALLER TALONS TAMERS TAMEST TAMING TAMPED TAMPER TANDEM TANGOS TANKER TANNED TANNER TAPERS TAPING
TAPIRS TAPPED TARIFF TAROTS TARRED TARTAN TARTER TARTLY TASKED TASSEL TASTED TASTER TASTES TATTLE
TATTOO TAUNTS TAUTER TAXING TEACUP TEAMED TEASED TEASER TEASES TEEING TEEMED TEETER TELLER TEMPER
TEMPOS TEMPTS TENDED TENDON TENETS TENONS TENORS TENSED TENSER TENSES TENTHS TENURE TERROR TERSER
TESTED TESTER TETHER TEXTED THANKS THATCH THAWED THEFTS THEIRS THEMES THENCE THESIS THIGHS THINGS
THINKS THINLY THIRDS THONGS THORNS THORNY THRASH THRESH THRICE THRIFT THROBS THRONG THROWS THRUMS
THRUST THUMBS THUMPS THWART THYMES TIARAS TIBIAS TICKED TIDIED TIDIER TIDIES TIGERS TILING TILTED
TIMELY TIMERS TIMING TINDER TINGED TINGES TINGLE TINIER TINKER TINKLE TINNED TINSEL TINTED TIPPED
TIPTOE TIRING TITANS TITHES TITLED TITLES TOASTS TOASTY TODDLE TOEING TOFFEE TOGGLE TOILED TOILET
TOKENS TOLLED TONICS TONING TONNES TONSIL TOOLED TOOTED TOOTHY TOPICS TOPPED TORQUE TORRID TORSOS
TOSSED TOSSES TOTALS TOTEMS TOTING TOTTED TOTTER TOUCAN TOUCHY TOURED TOUSLE TOUTED TOWELS TOWERS
TOWING TOXINS TOYING TRACED TRACES TRACKS TRACTS TRADED TRADER TRADES TRAGIC TRAILS TRAINS TRAITS
TRAMPS TRASHY TRAUMA TRAWLS TREADS TREATS TREMOR TRENDS TRENDY TRIADS TRIALS TRIBAL TRIBES TRICKS
TRIFLE TRIKES TRILLS TRIPES TRIPOD TRITER TROLLS TROOPS TROPES TROPIC TROUGH TROVES TROWEL TRUANT
TRUCES TRUCKS TRUEST TRUMPS TRUNKS TRUSTS TRUSTY TRUTHS TRYING TUBERS TUCKED TUGGED TULIPS TUMORS
TUMULT TUNDRA TUNERS TUNICS TUNING TURBAN TUREEN TURFED TURNED TURRET TUSSLE TUTORS TUTTED TUXEDO
TWANGS TWANGY TWEAKS TWEEDS TWEETS TWINED TWINES TWINGE TWIRLS TWISTS TWITCH TYCOON TYPING TYPIST
TYRANT UDDERS UGLIER ULCERS UMBRAS UMPIRE UNBARS UNBENT UNBORN UNCAPS UNCLES UNCOIL UNCORK UNDOES
UNDONE UNDULY UNEASE UNEASY UNFURL UNHOOK UNHURT UNIONS UNISON UNITED UNITES UNJUST UNKIND UNLACE
UNMADE UNMASK UNPAID UNPINS UNPLUG UNREAD UNREAL UNREST UNRIPE UNROLL UNRULY UNSAFE UNSAID UNSEAL
UNSEAT UNSEEN UNSENT UNSOLD UNSUNG UNSURE UNTIDY UNTIED UNTIES UNTOLD UNTRUE UNUSED UNVEIL UNWARY
UNWELL UNWIND UNWISE UNWORN UNWRAP UNZIPS UPBEAT UPENDS UPHELD UPHILL UPHOLD UPKEEP UPLAND UPLIFT
UPLOAD UPROAR UPROOT UPSETS UPSHOT UPSIDE UPTAKE UPTOWN UPWIND URBANE URCHIN URGING USABLE USHERS
USURPS UTMOST UTTERS VACATE VACUUM VAGUER VAINER VAINLY VALETS VALUED VALUES VALVES VANDAL VANITY
VARIED VARIES VASTER VASTLY VAULTS VECTOR VEERED VEGANS VEILED VENDOR VENEER VENTED VENUES VERBAL
VERGES VERIFY VERILY VERMIN VERSES VERSUS VESTED VETOED VETOES VETTED VEXING VIABLE VICARS VICTIM
VICTOR VIDEOS VIEWED VIEWER VIGILS VILEST VILLAS VINYLS VIOLAS VIPERS VIRTUE VISITS VISORS VISTAS
VISUAL VIXENS VODKAS VOICED VOICES VOLLEY VORTEX VOTERS VOTING VOWELS VOWING VULGAR WADERS WADING
WAFERS WAFTED WAGERS WAGGED WAGGLE WAGING WAGONS WAILED WAISTS WAITED WAIVED WAIVER WAIVES WAKENS
WAKING WALKED WALLED WALLOP WALLOW WANING WANNER WANTED WARBLE WARDED WARDEN WARIER WARMED WARMER
WARNED WARPED WARRED WARREN WASABI WASHED WASHER WASHES WASTED WASTES WATERS WATERY WAVERS WAVIER
WAVING WAXING WEAKEN WEAKER WEAKLY WEANED WEAVED WEAVER WEAVES WEDDED WEDGED WEDGES WEEDED WEEVIL
WEIGHS WELDED WELDER WETTED WETTER WHACKS WHALES WHARFS WHEELS WHEEZE WHELKS WHELPS WHENCE WHIFFS
WHILST WHIMSY WHINED WHINES WHINNY WHIRLS WHIRRS WHISKS WHITER WHITES WHOLLY WHOOPS WHORLS WICKED
WICKER WICKET WIDENS WIDEST WIDGET WIDOWS WIDTHS WIELDS WIGWAM WILDER WILIER WILLED WILTED WINCED
WINCES WINDED WINERY WINGED WINKED WINTRY WIPERS WIPING WIRIER WIRING WISEST WISHED WISHES WITHER
WOBBLY WOEFUL WOLFED WOLVES WOMBAT WOODED WOOING WOOLEN WOOLLY WORDED WORKED WORLDS WORMED WOUNDS
WOWING WREAKS WREATH WRECKS WRETCH WRIEST WRINGS WRISTS WRITES WRITHE WRONGS YACHTS YANKED YAPPED
YAWNED YEARNS YELLED YELPED YIELDS YIPPED YODELS YOGURT YOKELS YOKING YONDER YOUTHS YOWLED ZANIER
ZAPPED ZEALOT ZEBRAS ZENITH ZEPHYR ZIGZAG ZINGED ZINNIA ZIPPED ZITHER ZODIAC ZOMBIE ZONING ZOOMED

ABASING ABATING ABETING ABIDING ABORTED ABOUNDS ABSORBS ABUSING ABUTING ABYSSES ACCEDED ACCEDES
ACCENTS ACCEPTS ACCRUED ACCRUES ACCUSED ACCUSES ADAPTED ADHERED ADHERES ADJUSTS ADMIRAL ADMIRED
ADMIRES ADOPTED ADORING ADORNED ADVISED ADVISES AERIALS AFFAIRS AFFECTS AFFIRMS AFFIXED AFFIXES
AFFORDS AGENDAS AGONIES AIRIEST ALARMED ALCOVES ALERTED ALIGNED ALLAYED ALLEGED ALLEGES ALLOWED
ALLUDED ALLUDES ALLURED ALLURES ALLYING ALMONDS ALPACAS ALTERED AMASSED AMASSES AMBLING AMENDED
AMOUNTS AMULETS AMUSING ANCHORS ANGERED ANGLERS ANGLING ANGRIER ANIMALS ANNEXED ANNEXES ANNOYED
ANSWERS ANTHEMS ANTLERS APPEALS APPEARS APPENDS APPLETS APPLIED APPLIES ARCADES ARCHERS ARCHING
ARGUING ARISING ARMADAS ARMFULS AROUSED AROUSES ARRAYED ARRESTS ARRIVED ARRIVES ARTISTS ASCENDS
ASPECTS ASPIRED ASPIRES ASSAILS ASSAYED ASSENTS ASSERTS ASSIGNS ASSISTS ASSUMED ASSUMES ASSURED
ASSURES ATLASES ATONING ATTACKS ATTAINS ATTENDS ATTESTS ATTIRES AUDITED AURORAS AUTHORS AUTUMNS
AVAILED AVATARS AVENGED AVENGES AVENUES AVERING AVERTED AVOIDED AVOWING AWAITED AWAKENS AWARDED
AWNINGS BABBLED BABBLES BABOONS BABYING BACKERS BACKING BADGERS BAFFLED BAFFLES BAGGIER BAGGING
BAILING BAITING BALDEST BALKING BALLADS BALLETS BALLING BALLOTS BALMIER BAMBOOS BANANAS BANDING
BANDITS BANGERS BANGING BANGLES BANKERS BANKING BANNERS BANNING BANTERS BARBERS BARKING BARLEYS
BARRELS BARRING BARTERS BASALTS BASHING BASKETS BASKING BASTING BATCHES BATHERS BATHING BATTERS
BATTING BATTLED BATTLES BAUBLES BAWLING BAZAARS BEACHES BEACONS BEADIER BEADING BEAGLES BEAKERS
BEAMING BEARERS BEARING BEATERS BEATING BEAVERS BECKONS BECOMES BEDBUGS BEDDING BEECHES BEEFIER
BEEPING BEETLED BEETLES BEGGARS BEGGING BEHAVED BEHAVES BELCHED BELCHES BELIEFS BELLIES BELLOWS
BELONGS BELTING BELYING BEMOANS BENCHES BENDING BERATED BERATES BERRIES BERTHED BESTOWS BETRAYS
BETTERS BETTING BEVELED BICKERS BIDDING BIGGEST BILKING BILLING BINDERS BINDING BINGING BINNING
BIRCHES BISHOPS BISTROS BLABBED BLACKER BLAMING BLANDER BLANKED BLANKER BLARING BLASTED BLAZERS
BLAZING BLEAKER BLEATED BLENDED BLESSED BLESSES BLIGHTS BLINDED BLINKED BLIPPED BLITZED BLITZES
BLOATED BLOCKED BLOOMED BLOTTED BLOUSES BLOWERS BLOWING BLUFFED BLUNTED BLUNTER BLURRED BLURTED
BLUSHED BLUSHES BOARDED BOASTED BOATING BOBBING BOBBINS BOBCATS BODICES BOGGLED BOGGLES BOILERS
BOILING BOLDEST BOLTING BOMBERS BOMBING BONDING BONIEST BONNETS BONUSES BOOKING BOOMING BOOSTED
BOOTING BORDERS BORROWS BOSSIER BOSSING BOTCHED BOTCHES BOTHERS BOTTLED BOTTLES BOTTOMS BOUNCED
BOUNCES BOUNDED BOWLERS BOWLING BRACING BRAGGED BRAIDED BRAKING BRANDED BRASHER BRAVEST BRAVING
BRAWLED BREATHS BREEZES BREWERS BREWING BRIBING BRIDGED BRIDGES BRIDLED BRIDLES BRIEFER BRIMMED
BRISKER BROADER BROILED BROKERS BROODED BROWNED BROWNER BROWSED BROWSES BRUISED BRUISES BRUSHED
BRUSHES BUBBLED BUBBLES BUCKETS BUCKING BUCKLED BUCKLES BUDDING BUDGETS BUDGING BUFFERS BUFFETS
BUFFING BUGGIES BUGGING BUGLERS BULGING BULKIER BULKING BULLETS BULLIED BULLIES BUMBLED BUMBLES
BUMMING BUMPERS BUMPIER BUMPING BUNCHED BUNCHES BUNDLED BUNDLES BUNGLED BUNGLES BUNKERS BUNKING
BUNNIES BUNTING BUOYING BURBLED BURBLES BURDENS BURGERS BURGLED BURGLES BURLIER BURNERS BURNING
BURPING BURROWS BURYING BUSHIER BUSIEST BUSTING BUSTLED BUSTLES BUTLERS BUTTERS BUTTONS BUZZERS
BUZZING CABLING CACHING CACKLED CACKLES CAJOLED CAJOLES CALLERS CALLING CALMEST CALMING CAMERAS
CAMPERS CAMPING CANDIES CANDLES CANINES CANNING CANNONS CANTERS CANYONS CAPERED CAPPING CARAFES
CARDING CAREERS CARGOES CARPETS CARPING CARRIED CARRIES CARROTS CARTING CARTONS CARVERS CARVING
CASHING CASINGS CASINOS CASKETS CASTERS CASTING CASTLES CATCHES CATERED CATNIPS CATTIER CAUSING
CAVERNS CEASING CELLARS CEMENTS CENSORS CENTERS CEREALS CHAFING CHAINED CHAIRED CHALETS CHALKED
CHANCED CHANCES CHANGED CHANGES CHANTED CHAPELS CHAPPED CHARGED CHARGES CHARMED CHARRED CHARTED
CHASERS CHASING CHATTED CHEAPER CHEATED CHECKED CHEERED CHEESES CHERUBS CHEWIER CHEWING CHIDING
CHILLED CHIMING CHIPPED CHIRPED CHISELS CHOKING CHOMPED CHOPPED CHUCKED CHUGGED CHURNED CINCHES
CINDERS CINEMAS CIPHERS CIRCLED CIRCLES CLACKED CLAIMED CLAMMED CLAMPED CLANGED CLANKED CLAPPED
CLASHED CLASHES CLASPED CLASSES CLAUSES CLAWING CLEANED CLEANER CLEARED CLEARER CLICKED CLIENTS
CLIMBED CLINICS CLINKED CLIPPED CLIQUES CLOAKED CLOCKED CLOGGED CLONING CLOPPED CLOSEST CLOSETS
CLOSING CLOTTED CLOUDED CLOUTED CLOVERS CLOWNED CLUBBED CLUCKED CLUMPED COACHED COACHES COASTED
COATING COAXING COBALTS COBBLED COBBLES COBWEBS COCKING COCOONS CODDLED CODDLES COERCED COERCES
COFFEES COFFERS COFFINS COILING COINING COLDEST COLLARS COLLIES COLORED COLUMNS COMBATS COMBING
CONCHES CONDORS CONNING CONVEYS CONVOYS COOKERS COOKIES COOKING COOLERS COOLEST COOLING COPIERS
COPPING COPYING CORKING CORNERS CORNETS CORNIER CORRALS COSIEST COSTING COTTONS COUCHES COUGARS
COUGHED COUNTED COUPLED COUPLES COUPONS COURSES COUSINS COVERED COVETED COWBOYS COWERED COYOTES
COZIEST CRACKED CRADLED CRADLES CRAFTED CRAMMED CRAMPED CRANING CRANKED CRASHED CRASHES CRASSER
CRATERS CRAVING CRAWLED CRAYONS CRAZIER CREAKED CREAMED CREASED CREASES CREATED CREATES CREDITS
CRESTED CREWING CRIBBED CRIMPED CRINGED CRINGES CRISPER CRITICS CROAKED CRONIES CROONED CROPPED
CROSSED CROSSES CROWDED CROWING CROWNED CRUDEST CRUELER CRUISED CRUISES CRUSHED CRUSHES CUCKOOS
CUDDLED CUDDLES CUFFING CULLING CUPPING CURBING CURDLED CURDLES CURFEWS CURLIER CURLING CURRIED
CURRIES CURSING CURSORS CURTEST CURVIER CURVING CUSTOMS CUTLETS CUTTERS CUTTING CYCLING CYGNETS
CYMBALS DABBING DABBLED DABBLES DAFTEST DAGGERS DAHLIAS DAIRIES DAISIES DALLIED DALLIES DAMAGED
DAMAGES DAMMING DAMNING DAMPENS DAMPERS DAMPEST DAMPING DAMSELS DANCERS DANCING DANDIES DANGERS
DANGLED DANGLES DANKEST DAPPLED DAPPLES DARKENS DARKEST DARNING DARTING DASHERS DASHING DAUNTED
DAWDLED DAWDLES DAWNING DAZZLED DAZZLES DEAFENS DEAFEST DEALERS DEALING DEAREST DEBATED DEBATES
DEBTORS DECADES DECAYED DECIDED DECIDES DECKING DECODED DECODES DECREED DECREES DECRIED DECRIES
DEDUCED DEDUCES DEDUCTS DEEMING DEEPENS DEEPEST DEFACED DEFACES DEFEATS DEFECTS DEFENDS DEFINED
DEFINES DEFORMS DEFTEST DEFUSED DEFUSES DEFYING DEGREES DEIGNED DEITIES DELAYED DELETED DELETES
DELUDED DELUDES DELUGES DELVING DEMANDS DENOTED DENOTES DENSEST DENTING DENYING DEPARTS DEPENDS
DEPLOYS DEPORTS DEPOSED DEPOSES DERAILS DERBIES DERIDED DERIDES DERIVED DERIVES DESERTS DESIGNS
DESIRED DESIRES DETAILS DETAINS DETECTS DETESTS DETOURS DEVICES DEVISED DEVISES DEVOTED DEVOTES
DEVOURS DEWIEST DIALING DIAPERS DIARIES DIETING DIFFERS DIGESTS DIGGERS DIGGING DILATED DILATES
DILUTED DILUTES DIMMEST DIMMING DIMPLES DINGIER DINGING DINNERS DINNING DIPPERS DIPPING DIRECTS
DIRTIER DISARMS DISHING DITCHED DITCHES DITHERS DITTIES DIVIDED DIVIDES DIZZIER DOCKERS DOCKETS
DOCKING DOCTORS DODGING DOFFING DOLLARS DOLLIES DOLLOPS DOMAINS DOMINOS DONATED DONATES DONKEYS
DONNING DOODLED DOODLES DOOMING DOPEYER DOTTIER DOTTING DOUBLED DOUBLES DOUBTED DOUREST DOUSING
DOWDIER DOWNIER DOWNING DOWRIES DOWSING DRABBER DRAFTED DRAGGED DRAGONS DRAINED DRAPING DRAWERS
DRAWLED DREADED DREAMED DREDGED DREDGES DRESSED DRESSES DRIFTED DRILLED DRIPPED DRIVERS DRIVING
DRONING DROOLED DROOPED DROPPED DROWNED DRUGGED DRUMMED DUBBING DUCHIES DUCKING DUELING DULLEST
DULLING DUMBEST DUMMIES DUMPIER DUMPING DUNKING DUSKIER DUSTERS DUSTIER DUSTING DWARFED DWARVES
DWELLED DYNAMOS EARLIER EARNING EARWIGS EASIEST ECLAIRS EDDYING EDGIEST EDIFIED EDIFIES EDITING
EDITORS EERIEST EFFECTS EFFORTS EJECTED ELATING ELBOWED ELECTED ELEGIES ELIXIRS ELOPING ELUDING
EMAILED EMBARKS EMBLEMS EMBRYOS EMERGED EMERGES EMITING EMOTING EMPIRES EMPLOYS EMPTIED EMPTIES
ENABLED ENABLES ENACTED ENAMELS ENCASED ENCASES ENCODED ENCODES ENCORES ENDINGS ENDOWED ENDURED
ENDURES ENEMIES ENGAGED ENGAGES ENGINES ENIGMAS ENJOYED ENLISTS ENRAGED ENRAGES ENROLLS ENSUING
ENSURED ENSURES ENTAILS ENTERED ENTICED ENTICES ENTRIES ENVYING ENZYMES EQUALED EQUATED EQUATES
ERASERS ERASING ERECTED ERODING ERRANDS ERUPTED ESCAPED ESCAPES ESCORTS ESTATES ETCHING EVADING
EVICTED EVOKING EVOLVED EVOLVES EXACTED EXALTED EXCEEDS EXCITED EXCITES EXCUSED EXCUSES EXERTED
EXHALED EXHALES EXILING EXISTED EXITING EXPANDS EXPECTS EXPERTS EXPIRED EXPIRES EXPORTS EXPOSED
EXPOSES EXTENDS EXUDING EXULTED EYELIDS FABRICS FACADES FACTORS FAILING FAINTED FAINTER FAIREST
FAIRIES FALCONS FALLING FALTERS FAMINES FANCIED FANCIER FANCIES FANNING FARMERS FARMING FASTENS
FASTEST FASTING FATHERS FATHOMS FATTEST FATTIER FAUCETS FAULTED FAVORED FAWNING FEARING FEASTED
FEEDERS FEEDING FEIGNED FEINTED FELINES FELLING FELLOWS FEMALES FENCING FENDERS FENDING FENNELS
FERRETS FERRIED FERRIES FESTERS FETCHED FETCHES FEUDING FIBBING FIDDLED FIDDLES FIDGETS FIELDED
FIERCER FIERIER FIESTAS FIGURED FIGURES FILCHED FILCHES FILLETS FILLIES FILLING FILMIER FILMING
FILTERS FINALES FINCHES FINDERS FINDING FINGERS FIRMEST FIRMING FISHERS FISHIER FISHING FITTEST
FITTING FIZZIER FIZZING FIZZLED FIZZLES FLAGGED FLAILED FLAKIER FLAKING FLAMING FLANKED FLAPPED
FLARING FLASHED FLASHES FLATTER FLAUNTS FLAVORS FLAYING FLECKED FLEECED FLEECES FLEEING FLEXING
FLICKED FLIGHTS FLIPPED FLIRTED FLITTED FLOATED FLOCKED FLOGGED FLOODED FLOORED FLOPPED FLORETS
FLOSSED FLOSSES FLOUTED FLOWERS FLOWING FLUFFED FLUNKED FLUSHED FLUSHES FOAMIER FOAMING FOCUSED
FOCUSES FOGGIER FOGGING FOILING FOISTED FOLDERS FOLDING FOLLIES FOLLOWS FONDEST FOOLING FORAGED
FORAGES FORBIDS FORCING FORDING FORESTS FORGETS FORGING FORKING FORMATS FORMING FOSSILS FOSTERS
FOULEST FOULING FOUNDED FOXIEST FRAILER FRAMING FRANKER FREEING FREEZES FRESCOS FRESHER FRETTED
FRIDGES FRIENDS FRIEZES FRINGES FRISKED FRONTED FROSTED FROTHED FROWNED FUDGING FUELING FULLEST
FUMBLED FUMBLES FUNDING FUNKIER FUNNELS FUNNIER FURRIER FUSSIER FUSSING FUTURES FUZZIER GABBING
GADGETS GAGGING GAINING GAITERS GALLEYS GALLING GALLONS GALLOPS GAMBLED GAMBLES GANDERS GANGING
GANNETS GARAGES GARDENS GARGLED GARGLES GARNETS GARRETS GARTERS GASHING GASKETS GASPING GATHERS
GAUDIER GAUGING GAUNTER GAWKIER GAWKING GAZEBOS GEARING GELLING GENDERS GENTLER GERBILS GETTING
GEYSERS GIBBONS GIDDIER GIFTING GIGGING GIGGLED GIGGLES GILDING GIRDERS GIRDING GLADDER GLANCED
GLANCES GLARING GLASSES GLAZING GLEAMED GLEANED GLIDERS GLIDING GLINTED GLOATED GLOSSED GLOSSES
GLOWERS GLOWING GLUTTED GNAWING GOADING GOBBLED GOBBLES GOBLETS GOBLINS GOLFING GOOEYER GOOFIER
GOOFING GOPHERS GORGING GORIEST GOSSIPS GOUGING GOVERNS GRABBED GRACING GRADERS GRADING GRAFTED
GRANDER GRANTED GRAPHED GRASPED GRASSES GRATERS GRATING GRAVEST GRAYEST GRAZING GREASED GREASES
GREATER GREENER GREETED GREYEST GRIEVED GRIEVES GRILLED GRIMIER GRIMING GRIMMER GRINNED GRIPING
GRIPPED GRITTED GROANED GROCERS GROOMED GROOVED GROOVES GROPING GROSSER GROTTOS GROUNDS GROUPED
GROUSES GROWERS GROWING GROWLED GROWTHS GRUBBED GRUDGED GRUDGES GRUFFER GRUNTED GUARDED GUESSED
GUESSES GUIDING GUITARS GULCHES GULLETS GULLIES GULPING GUMMIER GUMMING GUNNING GUPPIES GURGLED
GURGLES GUSHING GUSTIER GUSTING GUTSIER GUTTERS GUTTING GUZZLED GUZZLES HACKERS HACKING HAGGLED
HAGGLES HAILING HAIRIER HALTERS HALTING HALVING HAMLETS HAMMERS HAMPERS HANDIER HANDING HANDLED
HANDLES HANGARS HANGERS HANGING HAPPENS HAPPIER HARBORS HARDENS HARDEST HARDIER HARMING HARPING
HARSHER HASPING HASSLED HASSLES HASTENS HASTIER HATCHED HATCHES HATTERS HAULING HAUNTED HAWKING
HAZARDS HAZIEST HEADERS HEADIER HEADING HEALERS HEALING HEAPING HEARING HEARTHS HEATERS HEATING
HEAVENS HEAVIER HEAVING HECKLED HECKLES HEDGING HEEDING HEELING HEFTIER HEIFERS HEIGHTS HELIXES
HELMETS HELPERS HELPING HEMMING HERALDS HERDERS HERDING HERMITS HICCUPS HIGHEST HIJACKS HILLIER
HINDERS HINGING HINTING HISSING HITCHED HITCHES HITTERS HITTING HOARDED HOBBIES HOBBLED HOBBLES
HOGGING HOISTED HOLDERS HOLDING HOLIEST HOLLERS HOLLOWS HONKING HONORED HOODIES HOOKING HOOTING
HOPPING HORNETS HOSTELS HOSTING HOTTEST HOUNDED HOUSING HOVERED HOWLING HUDDLED HUDDLES HUGGING
HULKING HUMBLED HUMBLER HUMBLES HUMMING HUMORED HUMPING HUNCHED HUNCHES HUNTERS HUNTING HURDLED
HURDLES HURLING HURRIED HURRIES HURTING HURTLED HURTLES HUSHING HUSKIER HUSKIES HUSKING HUSTLED
HUSTLES HUTCHES HYBRIDS HYDRATE HYPHENS ICICLES IGNITED IGNITES IGNORED IGNORES IGUANAS IMBUING
IMPACTS IMPAIRS IMPARTS IMPEDED IMPEDES IMPLIED IMPLIES IMPORTS IMPOSED IMPOSES INCHING INCITED
INCITES INCOMES INDENTS INDEXED INDEXES INDUCED INDUCES INFANTS INFECTS INFESTS INFORMS INFUSED
INFUSES INGESTS INHALED INHALES INJECTS INJURED INJURES INKIEST INMATES INSECTS INSERTS INSISTS
INSOLES INSULTS INSURED INSURES INTAKES INTENDS INTERNS INURING INVADED INVADES INVENTS INVERTS
INVESTS INVITED INVITES INVOKED INVOKES IRONING ISLANDS ISSUING ITCHIER ITCHING JABBING JACKALS
JACKETS JAGUARS JAILING JAMMING JANGLED JANGLES JARRING JAZZIER JEERING JELLIES JERKIER JERKING
JERSEYS JESTERS JESTING JETTIES JETTING JIBBING JIFFIES JIGGING JIGGLED JIGGLES JIGSAWS JILTING
JINGLED JINGLES JINXING JOCKEYS JOGGERS JOGGING JOINERS JOINING JOLLIER JOLTING JOSTLED JOSTLES
JOTTING JOUSTED JUDGING JUGGLED JUGGLES JUICIER JUICING JUMBLED JUMBLES JUMPERS JUMPIER JUMPING
JUNGLES JUNKING JUTTING KEELING KEENEST KEEPERS KEEPING KENNELS KERNELS KETTLES KICKERS KICKING
KIDDING KIDNEYS KILLERS KILLING KIMONOS KINDEST KINDLED KINDLES KINKING KIPPERS KISSING KITTENS
KITTIES KNEADED KNEEING KNIGHTS KNITTED KNOCKED KNOTTED KNOWING LABELED LABORED LACIEST LACKEYS
LACKING LADDERS LADLING LAGGING LAGOONS LAMENTS LANCING LANDING LANKIER LAPPING LAPSING LAPTOPS
LARCHES LARDERS LARDING LASHING LASTING LATCHED LATCHES LATHERS LAUDING LAUGHED LAURELS LAWYERS
LAYERED LAYOUTS LAZIEST LEACHED LEACHES LEADERS LEADING LEAFIER LEAFING LEAGUES LEAKIER LEAKING
LEANEST LEANING LEAPING LEARNED LEASHED LEASHES LEASING LEAVING LEDGERS LEECHES LEERING LEGENDS
LEGIONS LEGUMES LENDERS LENDING LENGTHS LENTILS LESIONS LESSENS LESSONS LETTERS LETTING LEVELED
LEVERED LEVYING LEWDEST LICKING LIFTING LIGHTED LIGHTER LIKENED LILTING LIMITED LIMPEST LIMPING
LINGERS LININGS LINKING LINNETS LIQUIDS LISPING LISTENS LISTING LITHEST LITTERS LIVENED LIZARDS
LOADING LOAFERS LOAFING LOANING LOATHED LOATHES LOBBIED LOBBIES LOBBING LOCATED LOCATES LOCKERS
LOCKETS LOCKING LOCUSTS LODGERS LODGING LOFTIER LOFTING LOGGERS LOGGING LOITERS LOLLING LONGEST
LONGING LOOKING LOOMING LOOPIER LOOPING LOOSENS LOOSEST LOOSING LOOTING LOPPING LORRIES LOTIONS
LOTUSES LOUDEST LOUNGED LOUNGES LOUSIER LOWERED LOWLIER LUCKIER LUGGING LULLING LUMBERS LUMPIER
LUMPING LUNCHES LUNGING LUPINES LURCHED LURCHES LURKING LUSHEST LUSTING MADDENS MADDEST MAGNETS
MAGPIES MAIDENS MAILING MAIMING MALLETS MAMMALS MANAGED MANAGES MANGIER MANGLED MANGLES MANGOES
MANLIER MANNERS MANNING MANTELS MANTLES MAPPING MARBLES MARCHED MARCHES MARGINS MARINAS MARKERS
MARKETS MARKING MARMOTS MARRIED MARRIES MARRING MARROWS MARSHES MARTENS MARTYRS MARVELS MASCOTS
MASHING MASKING MASSING MASTERS MATCHED MATCHES MATTERS MATURED MATURES MEADOWS MEALIER MEANEST
MEANING MEATIER MEDDLED MEDDLES MEDLEYS MEEKEST MELDING MELLOWS MELTING MEMBERS MENACED MENACES
MENDING MENTORS MEOWING MERGERS MERGING MERITED MERRIER MESHING MESSIER METEORS METHODS MEWLING
MIDDLES MILDEST MILKIER MILKING MILLERS MILLING MINCING MINDING MINGLED MINGLES MINNOWS MINTIER
MINTING MINUTES MIRAGES MIRRORS MISFITS MISHAPS MISSING MISTIER MISTING MISUSED MISUSES MITTENS
MOANING MOBBING MOCKING MODELED MODULES MOISTER MOLDIER MOLDING MOLTING MOMENTS MONKEYS MOODIER
MOORING MOPPING MORSELS MORTALS MORTARS MOSAICS MOSSIER MOTHERS MOTIONS MOTIVES MOULDED MOULTED
MOUNTED MOURNED MOUSIER MUCKIER MUCKING MUDDIED MUDDIER MUDDIES MUDDLED MUDDLES MUFFING MUFFINS
MUFFLED MUFFLES MUGGIER MUGGING MULCHED MULCHES MULLING MUMBLED MUMBLES MUMMIES MUNCHED MUNCHES
MURKIER MURMURS MUSCLES MUSEUMS MUSHIER MUSHING MUSKIER MUSSELS MUSTERS MUSTIER MUTANTS MUTATED
MUTATES MUTTERS MUZZLED MUZZLES NABBING NAGGING NAILING NANNIES NAPKINS NAPPING NARROWS NASTIER
NATIONS NATIVES NATURES NEAREST NEARING NEATEST NEBULAS NEEDIER NEEDING NEEDLED NEEDLES NEGATED
NEGATES NEIGHED NEPHEWS NERDIER NESTING NESTLED NESTLES NETTING NETTLED NETTLES NEURONS NIBBLED
NIBBLES NICKELS NICKING NIFTIER NIPPIER NIPPING NOBLEST NODDING NOISIER NOODLES NOSIEST NOTCHED
NOTCHES NOTICED NOTICES NOTIONS NOVICES NOZZLES NUDGING NUGGETS NUMBERS NUMBEST NUMBING NURSING
NUTMEGS NUTTIER NUZZLED NUZZLES OBEYING OBJECTS OBLIGED OBLIGES OBLONGS OBTAINS OCTAVES OFFENDS
OFFERED OFFICES OILIEST OKAYING OMELETS OMITING OOZIEST OPENERS OPENING OPINING OPPOSED OPPOSES
OPTIONS ORACLES ORANGES ORATORS ORBITED ORCHIDS ORDEALS ORDERED ORIENTS ORIGINS ORIOLES ORPHANS
OSPREYS OUSTING OUTFITS OUTINGS OUTLAWS OUTLETS OUTPUTS OVARIES OYSTERS PACKERS PACKETS PACKING
PADDIES PADDING PADDLED PADDLES PAGODAS PAINING PAINTED PAIRING PALACES PALLING PALMING PANELED
PANSIES PANTING PAPAYAS PAPERED PARADED PARADES PARCELS PARCHED PARCHES PARDONS PARENTS PARKING
PARLORS PARRIED PARRIES PARROTS PARSING PARSONS PARTIED PARTIES PARTING PASSING PASTELS PASTIER
PASTIES PASTING PASTORS PATCHED PATCHES PATENTS PATROLS PATRONS PATTIES PATTING PAUPERS PAUSING
PAWNING PEACHES PEAKING PEALING PEANUTS PEBBLES PECKING PEDALED PEDDLED PEDDLES PEEKING PEELING
PEEPING PEERING PEEVING PEGGING PELLETS PELTING PENCILS PENNIES PENNING PEONIES PEPPERS PEPPIER
PEPPING PERCHED PERCHES PERIODS PERKIER PERKING PERMING PERSONS PERTEST PERUSED PERUSES PESKIER
PESTERS PESTLES PETTIER PETTING PEWTERS PHASING PHOBIAS PHONING PHRASED PHRASES PICKERS PICKETS
PICKIER PICKING PICKLED PICKLES PICNICS PIECING PIERCED PIERCES PIETIES PIGEONS PIGGING PIGLETS
PILFERS PILLARS PILLOWS PILOTED PINCERS PINCHED PINCHES PINGING PINKEST PINNING PIQUING PIRATES
PISTOLS PISTONS PITCHED PITCHES PITHIER PITTING PITYING PIVOTED PLACING PLAGUED PLAGUES PLAINER
PLAITED PLANETS PLANING PLANNED PLANTED PLAQUES PLATING PLAYERS PLAYING PLEADED PLEASED PLEASES
PLEATED PLEDGED PLEDGES PLINTHS PLODDED PLOPPED PLOTTED PLOVERS PLOWING PLUCKED PLUGGED PLUMBED
PLUMPED PLUMPER PLUNGED PLUNGES PLUNKED PLUSHER POACHED POACHES POCKETS PODIUMS POINTED POISING
POISONS POLICED POLICES POLITER POLLING POMPOMS PONCHOS PONDERS POOCHES POODLES POOLING POOREST
POPLARS POPPIES POPPING PORCHES PORTALS PORTERS POSHEST POSSUMS POSTERS POSTING POTIONS POTTERS
POTTING POUCHED POUCHES POUNCED POUNCES POUNDED POURING POUTING POWDERS POWERED PRAISED PRAISES
PRANCED PRANCES PRAYERS PRAYING PREENED PREPPED PRESSED PRESSES PREYING PRICING PRICKED PRIDING
PRIESTS PRIMERS PRIMING PRIMMER PRIMPED PRINCES PRINTED PRISONS PRIZING PROBING PRODDED PROFITS
PROMPTS PROPPED PROTONS PROUDER PROVING PROWLED PROXIES PRUNING PUCKERS PUDDLES PUDGIER PUFFIER
PUFFING PUFFINS PULLEYS PULLING PULPIER PULPING PULPITS PULSARS PULSING PUMPING PUNCHED PUNCHES
PUNIEST PUNNING PUNTING PUPPETS PUPPIES PURGING PURPLES PURRING PURSING PURSUED PURSUES PUSHIER
PUSHING PUTTING PUZZLED PUZZLES PYTHONS QUACKED QUAFFED QUAILED QUAKING QUASHED QUASHES QUELLED
QUERIED QUERIES QUESTED QUEUING QUICHES QUICKER QUIETER QUILTED QUIPPED QUIVERS QUIZZES QUOTING
RABBITS RABBLES RACIEST RACKETS RACKING RADIOED RAFFLES RAFTERS RAFTING RAIDERS RAIDING RAILING
RAINIER RAINING RAISING RAISINS RALLIED RALLIES RAMBLED RAMBLES RAMMING RAMPING RANCHED RANCHES
RANGERS RANGING RANKEST RANKING RANKLED RANKLES RANSOMS RANTING RAPIERS RAPPING RAPTORS RASCALS
RASHERS RASHEST RASPIER RASPING RATINGS RATIONS RATTLED RATTLES RAVAGED RAVAGES RAVINES REACHED
REACHES REACTED READERS READIED READIES READING REAMING REAPERS REAPING REARING REASONS REBATES
REBOOTS REBUKED REBUKES REBUSES RECALLS RECEDED RECEDES RECIPES RECITED RECITES RECKONS RECOILS
RECORDS RECTORS REDDEST REDEEMS REDUCED REDUCES REEDIER REEKING REELING REFILLS REFINED REFINES
REFORMS REFUGES REFUNDS REFUSED REFUSES REFUTED REFUTES REGAINS REGARDS REGENTS REGIMES REGIONS
REIGNED REINING REJECTS REJOINS RELATED RELATES RELAXED RELAXES RELAYED RELENTS RELIVED RELIVES
RELOADS RELYING REMAINS REMARKS REMINDS REMOVED REMOVES RENAMED RENAMES RENDERS RENEWED RENTALS
RENTERS RENTING REOPENS REPAIRS REPEALS REPEATS REPENTS REPLAYS REPLIED REPLIES REPORTS RESCUED
RESCUES RESENTS RESIDED RESIDES RESIGNS RESISTS RESORTS RESTING RESULTS RESUMED RESUMES RETAILS
RETAINS RETIRED RETIRES RETORTS RETURNS REUSING REVEALS REVELED REVERED REVERES REVERTS REVIEWS
REVISED REVISES REVIVED REVIVES REVOKED REVOKES REVOLTS REVVING REWARDS REWINDS RHYMING RHYTHMS
RIBBING RIBBONS RICHEST RIDDLED RIDDLES RIFFING RIFLING RIGGING RIGHTED RIMMING RINGING RINSING
RIPENED RIPPING RIPPLED RIPPLES RISKIER RISKING RITUALS RITZIER RIVALED RIVETED ROACHES ROAMING
ROARING ROASTED ROBBERS ROBBING ROCKERS ROCKETS ROCKIER ROCKING RODENTS ROLLERS ROLLING ROMPING
ROOKIES ROOMIER ROOSTED ROOTING ROSIEST ROSTERS ROTATED ROTATES ROTTING ROUGHER ROUNDED ROUNDER
ROUSING ROUTERS ROUTING ROWDIER RUBBERS RUBBING RUDDERS RUDDIER RUFFLED RUFFLES RUGBIES RUINING
RUMBLED RUMBLES RUMORED RUNNERS RUNNIER RUNNING RUNWAYS RUSHING RUSTIER RUSTING RUSTLED RUSTLES
SACHETS SACKING SADDEST SADDLED SADDLES SAFARIS SAGGING SAILING SAILORS SALOONS SALTIER SALTING
SALUTED SALUTES SALVING SAMPLED SAMPLES SANDALS SANDIER SANDING SAPPIER SAPPING SASSIER SATIRES
SAUCERS SAUCIER SAVANTS SAVIORS SAVORED SCALDED SCALIER SCALING SCALPED SCAMMED SCANNED SCANTER
SCARABS SCARIER SCARING SCARRED SCARVES SCENTED SCHEMED SCHEMES SCHOOLS SCOFFED SCOLDED SCOOPED
SCOOTED SCOPING SCORING SCORNED SCOURED SCOUTED SCOWLED SCRAPED SCRAPES SCRAWLS SCREAMS SCREENS
SCREWED SCRIPTS SCROLLS SCUDDED SCUFFED SCULLED SCYTHES SEALING SEARING SEASONS SEATING SECONDS
SECRETS SECTORS SECURED SECURES SEEDIER SEEKERS SEEKING SEEMING SEEPING SEESAWS SEETHED SEETHES
SEIZING SELECTS SELLERS SELLING SENATES SENDERS SENDING SENSING SENSORS SEQUELS SEQUINS SERMONS
SERVERS SERVING SETTERS SETTING SETTLED SETTLES SEVERED SHADIER SHADING SHADOWS SHAKERS SHAKIER
SHAKING SHAMING SHAPING SHARING SHARPER SHAVING SHEARED SHEATHS SHEERER SHELLED SHELVES SHIELDS
SHIFTED SHIMMED SHINIER SHINING SHIPPED SHIRKED SHIVERS SHOCKED SHOOING SHOPPED SHORING SHORTED
SHORTER SHOUTED SHOVELS SHOVING SHOWERS SHOWIER SHOWING SHRIEKS SHRIMPS SHRINES SHRINKS SHROUDS
SHUCKED SHUNNED SHUNTED SHUSHED SHUSHES SICKENS SICKEST SICKLES SIDLING SIESTAS SIEVING SIFTING
SIGHING SIGHTED SIGNALS SIGNING SILKIER SILLIER SILTING SIMMERS SIMPLER SINGERS SINGING SINGLES
SINKERS SINKING SINNERS SINNING SINUSES SIPPING SISTERS SITTERS SITTING SIZZLED SIZZLES SKATERS
SKATING SKEWERS SKEWING SKIDDED SKIMMED SKIMPED SKINNED SKIPPED SKIRTED SKULKED SLACKED SLACKER
SLAGGED SLAKING SLALOMS SLAMMED SLANTED SLAPPED SLASHED SLASHES SLATING SLAVING SLAYERS SLAYING
SLEDDED SLEEKER SLEEVES SLEIGHS SLEUTHS SLEWING SLICING SLICKED SLICKER SLIDERS SLIDING SLIMIER
SLIMMED SLIMMER SLIPPED SLIVERS SLOGANS SLOGGED SLOPING SLOPPED SLOSHED SLOSHES SLOTTED SLOWEST
SLOWING SLUGGED SLUICES SLUMMED SLUMPED SLURPED SLURRED SMACKED SMALLER SMARTED SMARTER SMASHED
SMASHES SMEARED SMELLED SMELTED SMILING SMIRKED SMOKERS SMOKIER SMOKING SMOOTHS SMUDGED SMUDGES
SMUGGER SNACKED SNAGGED SNAKING SNAPPED SNARING SNARLED SNEAKED SNEERED SNEEZED SNEEZES SNIFFED
SNIPING SNIPPED SNOOPED SNORING SNORTED SNOWIER SNOWING SNUBBED SNUFFED SNUGGER SOAKING SOAPIER
SOAPING SOARING SOBBING SOCKETS SOCKING SOFTENS SOFTEST SOGGIER SOILING SOLDERS SOLVING SONATAS
SONNETS SOONEST SOOTHED SOOTHES SOOTIER SOPPING SORBETS SORRELS SORRIER SORROWS SORTING SOUNDED
SOUPIER SOURCED SOURCES SOUREST SOURING SPACING SPAMMED SPANKED SPANNED SPARING SPARKED SPARRED
SPAWNED SPAYING SPEARED SPEEDED SPELLED SPEWING SPHERES SPICIER SPICING SPIDERS SPIGOTS SPIKIER
SPIKING SPILLED SPINIER SPIRALS SPIRITS SPITING SPLAYED SPLICED SPLICES SPLINTS SPOILED SPONGED
SPONGES SPOOKED SPOOLED SPOONED SPORTED SPOTTED SPOUSES SPOUTED SPRAINS SPRAWLS SPRAYED SPREADS
SPRIEST SPRINGS SPRINTS SPRITES SPROUTS SPRUCES SPURNED SPURRED SPURTED SQUALLS SQUARED SQUARES
SQUAWKS SQUEAKS SQUEALS SQUINTS SQUIRES SQUIRMS SQUIRTS STABBED STABLES STACKED STAFFED STAGING
STAINED STAKING STALEST STALKED STALLED STAMPED STANZAS STAPLED STAPLES STARING STARKER STARRED
STARTED STARVED STARVES STASHED STASHES STATING STATUES STAVING STAYING STEAMED STEELED STEEPED
STEEPER STEERED STEMMED STEPPED STEREOS STERNER STEWING STIFFER STIFLED STIFLES STILLER STINTED
STIRRED STOCKED STOKING STOMPED STONIER STONING STOOPED STOPPED STORIES STORING STORMED STOUTER
STOWING STRAINS STRANDS STRAYED STREAKS STREAMS STREETS STREWED STRIDES STRIKES STRINGS STRIPED
STRIPES STRIVED STRIVES STROKED STROKES STROLLS STUBBED STUCCOS STUDDED STUDIED STUDIES STUDIOS
STUFFED STUMPED STUNNED STUNTED STYLING SUBBING SUBDUED SUBDUES SUBURBS SUBWAYS SUCKERS SUCKING
SUFFERS SUGARED SUITING SUITORS SULKIER SULKING SULLIED SULLIES SULTANS SUMMERS SUMMING SUMMITS
SUMMONS SUNDAES SUNDERS SUNNIER SUNNING SUNRAYS SUNSETS SUPPERS SUPPING SURFERS SURFING SURGING
SURLIER SURVEYS SWABBED SWAMPED SWAPPED SWARMED SWATTED SWAYING SWEATED SWEETER SWELLED SWIFTER
SWIGGED SWILLED SWIPING SWIRLED SWISHED SWISHES SWIVELS SWOONED SWOOPED SYMBOLS SYSTEMS TABBIES
TABLETS TABLING TACKIER TACKING TACKLED TACKLES TAGGING TAILING TAILORS TAINTED TALENTS TALKING
TALLEST TALLIED TALLIES TAMPERS TAMPING TANGIER TANGLED TANGLES TANKERS TANNERS TANNING TAPERED
TAPPING TARDIER TARGETS TARIFFS TARRIED TARRIES TARRING TARTANS TARTEST TASKING TASSELS TASTERS
TASTIER TASTING TATTIER TATTLED TATTLES TATTOOS TAUNTED TAUTEST TAVERNS TAWNIER TEACHES TEACUPS
TEAMING TEAPOTS TEARIER TEARING TEASERS TEASING TEEMING TEENIER TEETERS TELLERS TELLING TEMPERS
TEMPLES TEMPTED TENANTS TENDING TENDONS TENSEST TENSING TENURES TERRORS TERSEST TESTERS TESTIER
TESTING TETHERS TEXTING THANKED THAWING THICKER THIEVES THINNED THINNER THREADS THREATS THRILLS
THRIVED THRIVES THROATS THRONES THRONGS THUDDED THUMBED THUMPED THWARTS TICKETS TICKING TICKLED
TICKLES TIDIEST TIDYING TIGHTER TILTING TIMBERS TINDERS TINGING TINGLED TINGLES TINIEST TINKERS
TINKLED TINKLES TINNIER TINNING TINSELS TINTING TIPPING TIPSIER TIPTOED TIPTOES TISSUES TITLING
TOASTED TODDLED TODDLES TOFFEES TOGGLED TOGGLES TOILETS TOILING TOLLING TONGUES TONSILS TOOLING
TOOTING TOPAZES TOPPING TOPPLED TOPPLES TORCHES TOSSING TOTALED TOTTERS TOTTING TOUCANS TOUCHED
TOUCHES TOUGHER TOURING TOUSLED TOUSLES TOUTING TOWERED TRACING TRACKED TRADERS TRADING TRAILED
TRAINED TRAMPED TRAPPED TRASHED TRASHES TRAVELS TRAWLED TREATED TREKKED TREMORS TRENDED TRICKED
TRIFLES TRILLED TRIMMED TRIMMER TRIPLED TRIPLES TRIPODS TRIPPED TRITEST TROLLED TROOPED TROPICS
TROTTED TROUGHS TROWELS TRUANTS TRUCKED TRUDGED TRUDGES TRUMPED TRUSSED TRUSSES TRUSTED TUCKING
TUGGING TUMBLED TUMBLES TUMMIES TUNDRAS TUNNELS TURBANS TUREENS TURFING TURKEYS TURNING TURNIPS
TURRETS TURTLES TUSSLED TUSSLES TUTORED TUTTING TUXEDOS TWANGED TWEAKED TWEETED TWINING TWINNED
TWIRLED TWISTED TYCOONS TYPISTS TYRANTS UGLIEST UMPIRES UNCOILS UNCORKS UNFOLDS UNFURLS UNHOOKS
UNITING UNLOADS UNLOCKS UNMASKS UNPACKS UNPLUGS UNROLLS UNSEALS UNSEATS UNTYING UNVEILS UNWRAPS
UPDATED UPDATES UPENDED UPLANDS UPLIFTS UPLOADS UPROARS UPROOTS URCHINS USHERED USURPED UTTERED
VACATED VACATES VACUUMS VAGUEST VAINEST VALLEYS VALUING VANDALS VARYING VASTEST VAULTED VECTORS
VEERING VEILING VENDORS VENEERS VENTING VESSELS VESTING VETTING VICTIMS VICTORS VIEWERS VIEWING
VIOLETS VIOLINS VIRTUES VIRUSES VISIONS VISITED VOICING VOLLEYS VOLUMES VOUCHED VOUCHES VOYAGED
VOYAGES WACKIER WADDLED WADDLES WAFFLED WAFFLES WAFTING WAGERED WAGGING WAGGLED WAGGLES WAILING
WAITERS WAITING WAIVERS WAIVING WALKERS WALKING WALLETS WALLING WALLOPS WALLOWS WALNUTS WALTZED
WALTZES WANDERS WANNEST WANTING WARBLED WARBLES WARDENS WARDING WARIEST WARMEST WARMING WARNING
WARPING WARRENS WARRING WASHERS WASHING WASTING WATCHED WATCHES WATERED WAVERED WAVIEST WEAKENS
WEAKEST WEANING WEAPONS WEARIED WEARIER WEARIES WEARING WEASELS WEAVERS WEAVING WEDDING WEDGING
WEEDIER WEEDING WEEPING WEEVILS WEIGHED WEIGHTS WEIRDER WELDERS WELDING WETTEST WETTING WHACKED
WHEELED WHEEZED WHEEZES WHETTED WHIFFED WHINING WHIPPED WHIRLED WHIRRED WHISKED WHITEST WHOOPED
WICKETS WIDENED WIDGETS WIELDED WIGGLED WIGGLES WIGWAMS WILDEST WILIEST WILLING WILLOWS WILTING
WINCHED WINCHES WINCING WINDIER WINDING WINDOWS WINGING WINKING WINNERS WINNING WINTERS WIRIEST
WISHING WISPIER WITCHES WITHERS WITTIER WIZARDS WOBBLED WOBBLES WOLFING WOMBATS WONDERS WOODIER
WOOZIER WORDIER WORDING WORKERS WORKING WORMING WORRIED WORRIES WOUNDED WRAPPED WREAKED WREATHS
WRECKED WRITERS WRITHED WRITHES WRITING YANKING YAPPING YAWNING YEARNED YELLING YELLOWS YELPING
YIELDED YIPPING YODELED YOGURTS YOUNGER YOWLING YUMMIER ZANIEST ZAPPING ZEALOTS ZENITHS ZEPHYRS
ZESTIER ZINGING ZINNIAS ZIPPERS ZIPPING ZITHERS ZODIACS ZOMBIES ZOOMING

ABACUSES ABORTING ABOUNDED ABSORBED ACCEDING ACCEPTED ACCESSED ACCESSES ACCOUNTS ACCRUING ACCUSING
ACHIEVED ACHIEVES ADAPTING ADHERING ADJUSTED ADMIRALS ADMIRING ADMITTED ADOPTING ADORNING ADVISING
AFFECTED AFFIRMED AFFIXING AFFORDED AGENCIES AGREEING AIRPORTS ALARMING ALERTING ALIGNING ALLAYING
ALLEGING ALLOWING ALLUDING ALLURING ALTERING AMASSING AMENDING AMOUNTED ANCHORED ANGERING ANGRIEST
ANNEXING ANNOYING ANSWERED APPEALED APPEARED APPENDED APPLYING APRICOTS AROUSING ARRANGED ARRANGES
ARRAYING ARRESTED ARRIVING ARTICLES ASCENDED ASPIRING ASSAILED ASSAYING ASSENTED ASSERTED ASSESSED
ASSESSES ASSIGNED ASSISTED ASSUMING ASSURING ATHLETES ATTACHED ATTACHES ATTACKED ATTAINED ATTENDED
ATTESTED ATTRACTS AUDITING AVAILING AVENGING AVERTING AVIARIES AVOIDING AWAITING AWAKENED AWARDING
BABBLING BADGERED BAFFLING BAGGIEST BAKERIES BALANCED BALANCES BALLOONS BALMIEST BANISHED BANISHES
BANTERED BARGAINS BARTERED BATTLING BEADIEST BEAUTIES BECKONED BEDROOMS BEEFIEST BEETLING BEFITTED
BEGETING BEHAVING BELCHING BELIEVED BELIEVES BELLOWED BELONGED BEMOANED BERATING BERTHING BESTOWED
BETRAYED BETTERED BEVELING BICKERED BICYCLES BISCUITS BLABBING BLACKEST BLANCHED BLANCHES BLANDEST
BLANKEST BLANKETS BLANKING BLASTING BLEACHED BLEACHES BLEAKEST BLEATING BLEEDING BLENDING BLESSING
BLINDING BLINKING BLIPPING BLITZING BLOATING BLOCKING BLOOMING BLOSSOMS BLOTTING BLUFFING BLUNTEST
BLUNTING BLURRING BLURTING BLUSHING BOARDING BOASTING BOGGLING BONFIRES BOOSTING BORDERED BORROWED
BOSSIEST BOTCHING BOTHERED BOTTLING BOULDERS BOUNCING BOUNDING BOUNTIES BRAGGING BRAIDING BRANCHED
BRANCHES BRANDIES BRANDING BRASHEST BRAWLING BREACHED BREACHES BREAKING BREATHED BREATHES BREEDING
BRIDGING BRIDLING BRIEFEST BRIGHTER BRIMMING BRINGING BRISKEST BROACHED BROACHES BROADEST BROILING
BROOCHES BROODING BROTHERS BROWNEST BROWNING BROWSING BRUISING BRUSHING BUBBLING BUCKLING BUDGETED
BUFFERED BUILDERS BUILDING BULKIEST BULLYING BUMBLING BUMPIEST BUNCHING BUNDLING BUNGLING BURBLING
BURDENED BURGLING BURLIEST BURROWED BURSTING BUSHIEST BUSTLING BUTTERED BUTTONED BYPASSED BYPASSES
CABBAGES CABINETS CACKLING CAJOLING CAMPUSES CANARIES CANOPIES CANTERED CANVASES CAPERING CAPTAINS
CAPTURED CAPTURES CARAVANS CARESSED CARESSES CARPETED CARRYING CARTOONS CATCHING CATERING CATTIEST
CEILINGS CEMENTED CENSORED CENTERED CHAINING CHAIRING CHALKING CHANCING CHANGING CHANNELS CHANTING
CHAPPING CHAPTERS CHARGING CHARMING CHARRING CHARTING CHATTERS CHATTING CHEAPEST CHEATING CHECKING
CHEERING CHERRIES CHEWIEST CHICKENS CHILDREN CHILLIER CHILLING CHIMNEYS CHIPPING CHIRPING CHOMPING
CHOOSING CHOPPING CHUCKING CHUCKLED CHUCKLES CHUGGING CHURCHES CHURNING CIRCLING CIRCUSES CITIZENS
CLACKING CLAIMING CLAMMING CLAMPING CLANGING CLANKING CLAPPING CLASHING CLASPING CLEANEST CLEANING
CLEAREST CLEARING CLENCHED CLENCHES CLEVERER CLICKING CLIMATES CLIMBING CLINCHED CLINCHES CLINGING
CLINKING CLIPPING CLOAKING CLOCKING CLOGGING CLOPPING CLOTTING CLOUDIER CLOUDING CLOUTING CLOWNING
CLUBBING CLUCKING CLUMPING CLUMSIER CLUTCHED CLUTCHES COACHING COASTING COBBLING COCONUTS CODDLING
COERCING COLLECTS COLLEGES COLONIES COLORING COMBINED COMBINES COMEDIES COMFORTS COMMANDS COMPARED
COMPARES COMPETED COMPETES COMPLIED COMPLIES CONCERTS CONNECTS CONTAINS CONVEYED CORNERED CORNIEST
CORRECTS COSTUMES COTTAGES COUGHING COUNTIES COUNTING COUPLING COVERING COVETING COWERING CRACKING
CRACKLED CRACKLES CRADLING CRAFTING CRAMMING CRAMPING CRANKING CRANNIES CRASHING CRASSEST CRAWLING
CRAZIEST CREAKING CREAMING CREASING CREATING CREDITED CREEPING CRESTING CRIBBING CRICKETS CRIMPING
CRINGING CRISPEST CROAKING CROONING CROPPING CROSSING CROUCHED CROUCHES CROWDING CROWNING CRUELEST
CRUISING CRUMBLED CRUMBLES CRUNCHED CRUNCHES CRUSHING CRYSTALS CUDDLING CULTURES CURDLING CURLIEST
CURRENTS CURRYING CURTAINS CURVIEST CUSHIONS DABBLING DALLYING DAMAGING DAMPENED DANGLING DAPPLING
DARKENED DAUNTING DAWDLING DAZZLING DEAFENED DEBATING DEBUGGED DECAYING DECIDING DECODING DECRYING
DEDUCING DEDUCTED DEEPENED DEFACING DEFEATED DEFENDED DEFINING DEFORMED DEFUSING DEIGNING DELAYING
DELETING DELIVERS DELUDING DEMANDED DENOTING DENTISTS DEPARTED DEPENDED DEPLOYED DEPORTED DEPOSING
DEPUTIES DERAILED DERIDING DERIVING DESERTED DESERVED DESERVES DESIGNED DESIRING DESSERTS DESTROYS
DETACHED DETACHES DETAILED DETAINED DETECTED DETESTED DEVELOPS DEVISING DEVOTING DEVOURED DIAMONDS
DIFFERED DIGESTED DILATING DILUTING DINGHIES DINGIEST DIRECTED DIRTIEST DISARMED DISPLAYS DISTURBS
DITCHING DITHERED DIVIDING DIZZIEST DOLPHINS DONATING DOODLING DOORWAYS DOPEYEST DOTTIEST DOUBLING
DOUBTING DOWDIEST DOWNIEST DRABBEST DRAFTING DRAGGING DRAINING DRAWINGS DRAWLING DREADING DREAMING
DREDGING DRENCHED DRENCHES DRESSING DRIFTING DRILLING DRINKING DRIPPING DROOLING DROOPING DROPPING
DROWNING DRUGGING DRUMMING DUMPIEST DUSKIEST DUSTIEST DWARFING DWELLING EARLIEST EDIFYING EFFECTED
EJECTING ELBOWING ELECTING ELEMENTS EMAILING EMBARKED EMBEDDED EMBRACED EMBRACES EMERGING EMPLOYED
EMPTYING ENABLING ENACTING ENCASING ENCODING ENDOWING ENDURING ENERGIES ENGAGING ENJOYING ENLISTED
ENRAGING ENRICHED ENRICHES ENROLLED ENSURING ENTAILED ENTERING ENTICING ENTITIES EQUALING EQUATING
ERECTING ERUPTING ESCAPING ESCORTED EVENINGS EVICTING EVOLVING EXACTING EXALTING EXAMINED EXAMINES
EXAMPLES EXCEEDED EXCITING EXCUSING EXERTING EXHALING EXISTING EXPANDED EXPECTED EXPIRING EXPLAINS
EXPLODED EXPLODES EXPLORED EXPLORES EXPORTED EXPOSING EXTENDED EXULTING FAINTEST FAINTING FALTERED
FAMILIES FANCIEST FANCYING FASTENED FATHOMED FATTIEST FAULTING FAVORING FEASTING FEATHERS FEATURES
FEELINGS FEIGNING FEINTING FERRYING FESTERED FETCHING FIDDLING FIDGETED FIELDING FIERCEST FIERIEST
FIGHTING FIGURING FILCHING FILMIEST FILTERED FINISHED FINISHES FISHIEST FIZZIEST FIZZLING FLAGGING
FLAILING FLAKIEST FLANKING FLAPPING FLASHING FLATTENS FLATTEST FLAUNTED FLAVORED FLECKING FLEECING
FLICKERS FLICKING FLINCHED FLINCHES FLINGING FLIPPING FLIRTING FLITTING FLOATING FLOCKING FLOGGING
FLOODING FLOORING FLOPPING FLOSSING FLOUTING FLOWERED FLUFFING FLUNKING FLURRIES FLUSHING FLUTTERS
FOAMIEST FOCUSING FOGGIEST FOISTING FOLLOWED FORAGING FORTUNES FOSTERED FOUNDING FRAILEST FRANKEST
FREEZING FRESHEST FRETTING FRISKING FRONTING FROSTING FROTHING FROWNING FUMBLING FUNKIEST FUNNIEST
FURNACES FURRIEST FUSSIEST FUZZIEST GALAXIES GALLOPED GAMBLING GARDENED GARGLING GATHERED GAUDIEST
GAUNTEST GAWKIEST GENIUSES GENTLEST GIDDIEST GIGGLING GIRAFFES GLACIERS GLADDEST GLANCING GLEAMING
GLEANING GLIMMERS GLINTING GLISTENS GLITTERS GLOATING GLOOMIER GLOSSING GLOWERED GLUTTING GOBBLING
GOOEYEST GOOFIEST GORILLAS GOSSIPED GOVERNED GRABBING GRAFTING GRANDEST GRANTING GRAPHING GRASPING
GREASING GREATEST GREEDIER GREENEST GREETING GRIEVING GRILLING GRIMIEST GRIMMEST GRINDING GRINNING
GRIPPING GRITTING GROANING GROOMING GROOVING GROSSEST GROUNDED GROUPING GROWLING GRUBBING GRUDGING
GRUFFEST GRUMBLED GRUMBLES GRUNTING GUARDING GUESSING GUMMIEST GURGLING GUSTIEST GUTSIEST GUZZLING
HAGGLING HAIRIEST HAMMERED HAMPERED HAMSTERS HANDIEST HANDLING HAPPENED HAPPIEST HARASSED HARASSES
HARBORED HARDENED HARDIEST HARSHEST HARVESTS HASSLING HASTENED HASTIEST HATCHING HAUNTING HEADIEST
HEAVIEST HECKLING HEFTIEST HERALDED HIGHWAYS HIJACKED HILLIEST HINDERED HITCHING HOARDING HOBBLING
HOISTING HOLIDAYS HOLLERED HONORING HORIZONS HOUNDING HOVERING HUDDLING HUMBLEST HUMBLING HUMORING
HUNCHING HUNGRIER HURDLING HURRYING HURTLING HUSBANDS HUSKIEST HUSTLING HYDRATED HYDRATES IGNITING
IGNORING IMAGINED IMAGINES IMPACTED IMPAIRED IMPARTED IMPEDING IMPLYING IMPORTED IMPOSING IMPROVED
IMPROVES INCITING INCLUDED INCLUDES INDENTED INDEXING INDUCING INFECTED INFESTED INFORMED INFUSING
INGESTED INHALING INJECTED INJURIES INJURING INPUTTED INSERTED INSISTED INSPECTS INSPIRED INSPIRES
INSULTED INSURING INTENDED INVADING INVENTED INVERTED INVESTED INVITING INVOKING ITCHIEST JANGLING
JAZZIEST JERKIEST JIGGLING JINGLING JOLLIEST JOSTLING JOURNALS JOURNEYS JOUSTING JUGGLING JUICIEST
JUMBLING JUMPIEST KINDLING KINGDOMS KITCHENS KNEADING KNEELING KNITTING KNOCKING KNOTTING LABELING
LABORING LAMENTED LANKIEST LANTERNS LATCHING LATHERED LAUGHING LAUNCHED LAUNCHES LAVISHED LAVISHES
LAYERING LEACHING LEAFIEST LEAKIEST LEARNING LEASHING LEGACIES LEOPARDS LESSENED LEVELING LEVERING
LIGHTEST LIGHTING LIKENING LIMITING LINGERED LISTENED LIVELIER LIVENING LOATHING LOBBYING LOBSTERS
LOCATING LOFTIEST LOITERED LONELIER LOOPIEST LOOSENED LOUNGING LOUSIEST LOVELIER LOWERING LOWLIEST
LUCKIEST LUMBERED LUMPIEST LURCHING LUXURIES MACHINES MADDENED MANAGING MANGIEST MANGLING MANLIEST
MANSIONS MARCHING MARKETED MARRYING MASTERED MATCHING MATTERED MATURING MEALIEST MEASURED MEASURES
MEATIEST MEDDLING MEETINGS MELLOWED MELODIES MEMORIES MENACING MENTIONS MERITING MERRIEST MESSAGES
MESSIEST MIGHTIER MILKIEST MILLIONS MINERALS MINGLING MINTIEST MIRACLES MIRRORED MISTAKES MISTIEST
MISUSING MIXTURES MODELING MODIFIED MODIFIES MOISTEST MOLDIEST MONSTERS MOODIEST MORNINGS MOSSIEST
MOULDING MOULTING MOUNTING MOURNING MOUSIEST MUCKIEST MUDDIEST MUDDLING MUDDYING MUFFLING MUGGIEST
MULCHING MUMBLING MUNCHING MURKIEST MURMURED MUSHIEST MUSKIEST MUSTERED MUSTIEST MUTATING MUTINIES
MUTTERED MUZZLING NARROWED NARROWER NASTIEST NEEDIEST NEEDLING NEGATING NEIGHING NERDIEST NESTLING
NETTLING NETWORKS NIBBLING NIFTIEST NIPPIEST NOISIEST NOTCHING NOTICING NOTIFIED NOTIFIES NUMBERED
NUTTIEST NUZZLING OBJECTED OBLIGING OBSERVED OBSERVES OBTAINED OCCUPIED OCCUPIES ODDITIES OFFENDED
OFFERING OFFICERS OINTMENT OPERATED OPERATES OPINIONS OPPOSING ORBITING ORCHARDS ORDERING ORIENTED
OUTLAWED PACIFIED PACIFIES PACKAGES PADDLING PAINTERS PAINTING PANCAKES PANELING PANTRIES PAPERING
PARADING PARCHING PARDONED PARROTED PARRYING PARTNERS PARTYING PASSAGES PASTIEST PASTRIES PASTURES
PATCHING PATTERNS PEACOCKS PEDALING PEDDLING PELICANS PENGUINS PEPPERED PEPPIEST PERCHING PERFORMS
PERISHED PERISHES PERKIEST PERUSING PESKIEST PESTERED PETTIEST PHRASING PICKIEST PICKLING PICTURED
PICTURES PIERCING PILFERED PILOTING PINCHING PIONEERS PITCHING PITHIEST PIVOTING PLAGUING PLAINEST
PLAITING PLANNING PLANTING PLEADING PLEASING PLEATING PLEDGING PLODDING PLOPPING PLOTTING PLUCKING
PLUGGING PLUMBING PLUMPEST PLUMPING PLUNGING PLUNKING PLUSHEST POACHING POCKETED POINTING POISONED
POLICIES POLICING POLISHED POLISHES POLITEST PONDERED POTATOES POTTERED POUCHING POUNCING POUNDING
POWDERED POWERING PRAISING PRANCING PREACHED PREACHES PREDICTS PREENING PREFIXES PREPARED PREPARES
PREPPING PRESENTS PRESSING PRETENDS PRETTIER PREVENTS PRICKING PRIMMEST PRIMPING PRINTING PROBLEMS
PRODDING PRODUCED PRODUCES PROFITED PROGRAMS PROJECTS PROMISED PROMISES PROMPTED PROPPING PROTECTS
PROUDEST PROVIDED PROVIDES PROWLING PUCKERED PUDDINGS PUDGIEST PUFFIEST PULPIEST PUMPKINS PUNCHING
PURIFIED PURIFIES PURPOSES PURSUING PUSHIEST PUZZLING PYRAMIDS QUACKING QUAFFING QUAILING QUARRIES
QUARTERS QUASHING QUELLING QUENCHED QUENCHES QUERYING QUESTING QUICKEST QUIETEST QUILTING QUIPPING
QUITTING QUIVERED RADIOING RADISHES RAILWAYS RAINBOWS RAINIEST RALLYING RAMBLING RANCHING RANKLING
RANSOMED RASPIEST RATIFIED RATIFIES RATIONED RATTLING RAVAGING REACHING REACTING READYING REALIZED
REALIZES REASONED REBOOTED REBUKING RECALLED RECEDING RECEIVED RECEIVES RECESSES RECITING RECKONED
RECOILED RECORDED RECOVERS REDEEMED REDUCING REEDIEST REFILLED REFINING REFLECTS REFLEXES REFORMED
REFUNDED REFUSING REFUTING REGAINED REGARDED REIGNING REJECTED REJOINED RELATING RELAXING RELAYING
RELEASED RELEASES RELENTED RELISHED RELISHES RELIVING RELOADED REMAINED REMARKED REMEDIED REMEDIES
REMINDED REMOVING RENAMING RENDERED RENEWING REOPENED REPAIRED REPEALED REPEATED REPENTED REPLACED
REPLACES REPLAYED REPLYING REPORTED REPTILES REQUESTS REQUIRED REQUIRES RESCUING RESENTED RESERVED
RESERVES RESIDING RESIGNED RESISTED RESORTED RESPECTS RESPONDS RESTORED RESTORES RESULTED RESUMING
RETAINED RETIRING RETORTED RETURNED REVEALED REVELING REVERING REVERSED REVERSES REVERTED REVIEWED
REVISING REVIVING REVOKING REVOLTED REWARDED RIDDLING RIGHTING RIPENING RIPPLING RISKIEST RITZIEST
RIVALING RIVETING ROASTING ROCKETED ROCKIEST ROOMIEST ROOSTERS ROOSTING ROTATING ROUGHEST ROUNDEST
ROUNDING ROWDIEST RUDDIEST RUFFLING RUMBLING RUMORING RUNNIEST RUSTIEST RUSTLING SADDLING SALARIES
SALTIEST SALUTING SAMPLING SANDIEST SAPPIEST SASSIEST SAUCIEST SAUSAGES SAVORING SCALDING SCALIEST
SCALPING SCAMMING SCANNING SCANTEST SCARIEST SCARRING SCATTERS SCENTING SCHEMING SCOFFING SCOLDING
SCOOPING SCOOTING SCORCHED SCORCHES SCORNING SCOURING SCOUTING SCOWLING SCRAMMED SCRAPING SCRAPPED
SCRAWLED SCREAMED SCREENED SCREWING SCROLLED SCRUBBED SCUDDING SCUFFING SCULLING SCURRIED SCURRIES
SEARCHED SEARCHES SEASONED SECTIONS SECURING SEEDIEST SEETHING SELECTED SENTRIES SERVANTS SERVICES
SETTLING SEVERING SHADIEST SHADOWED SHAKIEST SHANTIES SHARPEST SHATTERS SHEARING SHEDDING SHEEREST
SHELLING SHELTERS SHIELDED SHIFTING SHIMMERS SHIMMING SHINIEST SHIPPING SHIRKING SHIVERED SHOCKING
SHOOTING SHOPPING SHORTEST SHORTING SHOUTING SHOWERED SHOWIEST SHREDDED SHRIEKED SHROUDED SHRUGGED
SHUCKING SHUFFLED SHUFFLES SHUNNING SHUNTING SHUSHING SHUTTING SICKENED SIGHTING SILKIEST SILLIEST
SIMMERED SIMPLEST SINGEING SIZZLING SKETCHED SKETCHES SKEWERED SKIDDING SKIMMING SKIMPING SKINNING
SKIPPING SKIRTING SKULKING SLACKEST SLACKING SLAGGING SLAMMING SLANTING SLAPPING SLASHING SLEDDING
SLEEKEST SLEEPIER SLEEPING SLEUTHED SLICKEST SLICKING SLIMIEST SLIMMEST SLIMMING SLINGING SLIPPERS
SLIPPING SLITTING SLOGGING SLOPPING SLOSHING SLOTTING SLOUCHED SLOUCHES SLUGGING SLUMMING SLUMPING
SLURPING SLURRING SMACKING SMALLEST SMARTEST SMARTING SMASHING SMEARING SMELLING SMELTING SMIRKING
SMOKIEST SMOOTHED SMOOTHER SMUDGING SMUGGEST SNACKING SNAGGING SNAPPING SNARLING SNATCHED SNATCHES
SNEAKING SNEERING SNEEZING SNIFFING SNIPPING SNOOPING SNORTING SNOWIEST SNUBBING SNUFFING SNUGGEST
SOAPIEST SOFTENED SOGGIEST SOLDERED SOLDIERS SOOTHING SOOTIEST SORRIEST SOUNDING SOUPIEST SOURCING
SPAMMING SPANKING SPANNING SPARKING SPARKLED SPARKLES SPARRING SPARROWS SPAWNING SPEAKERS SPEAKING
SPEARING SPEECHES SPEEDING SPELLING SPENDING SPHINXES SPICIEST SPIKIEST SPILLING SPINIEST SPINNING
SPITTING SPLASHED SPLASHES SPLATTED SPLAYING SPLICING SPOILING SPONGING SPOOKING SPOOLING SPOONING
SPORTING SPOTTING SPOUTING SPRAINED SPRAWLED SPRAYING SPRINTED SPROUTED SPURNING SPURRING SPURTING
SQUARING SQUASHED SQUASHES SQUATTED SQUAWKED SQUEAKED SQUEALED SQUEEZED SQUEEZES SQUINTED SQUIRMED
SQUIRTED SQUISHED SQUISHES STABBING STACKING STAFFING STAINING STALKING STALLING STAMPING STANDING
STAPLING STARKEST STARRING STARTING STARVING STASHING STATIONS STEADIED STEADIER STEADIES STEALING
STEAMING STEELING STEEPEST STEEPING STEERING STEMMING STEPPING STERNEST STICKIER STICKING STIFFEST
STIFLING STILLEST STINGING STINKING STINTING STIRRING STITCHED STITCHES STOCKING STOMACHS STOMPING
STONIEST STOOPING STOPPING STORMIER STORMING STOUTEST STRAINED STRANDED STRAPPED STRAYING STREAKED
STREAMED STRESSED STRESSES STREWING STRICTER STRIKING STRIPING STRIPPED STRIVING STROKING STROLLED
STRONGER STRUMMED STRUTTED STUBBING STUDDING STUDENTS STUDYING STUFFING STUMBLED STUMBLES STUMPING
STUNNING STUNTING STURDIER SUBDUING SUBJECTS SUCCEEDS SUFFERED SUFFIXES SUGARING SUGGESTS SULKIEST
SULLYING SUMMONED SUNBEAMS SUNDERED SUNNIEST SUNRISES SUPPLIED SUPPLIES SUPPORTS SUPPOSED SUPPOSES
SURFACED SURFACES SURLIEST SURVEYED SURVIVED SURVIVES SUSPECTS SWABBING SWAMPING SWAPPING SWARMING
SWATTING SWEARING SWEATERS SWEATING SWEEPING SWEETEST SWELLING SWIFTEST SWIGGING SWILLING SWIMMING
SWINGING SWIRLING SWISHING SWITCHED SWITCHES SWOONING SWOOPING TACKIEST TACKLING TAILORED TAINTING
TALLYING TAMPERED TANGIEST TANGLING TAPERING TARDIEST TARGETED TARRYING TASTIEST TATTIEST TATTLING
TAUNTING TAWNIEST TEACHERS TEACHING TEARIEST TEENIEST TEETERED TEMPERED TEMPTING TESTIEST TETHERED
THANKING THATCHED THATCHES THEATERS THEORIES THICKEST THINKING THINNEST THINNING THRASHED THRASHES
THREADED THRESHED THRESHES THRILLED THRIVING THROBBED THRONGED THROWING THRUMMED THUDDING THUMBING
THUMPING THUNDERS THWARTED TICKLING TIGHTEST TINGLING TINKERED TINKLING TINNIEST TIPSIEST TOASTERS
TOASTING TODDLING TOGGLING TOMATOES TOPPLING TOTALING TOTTERED TOUCHING TOUGHEST TOURISTS TOUSLING
TOWERING TRACKING TRACTORS TRAILING TRAINERS TRAINING TRAMPING TRAPPING TRASHING TRAVELED TRAWLING
TREADING TREATIES TREATING TREKKING TREMBLED TREMBLES TRENCHES TRENDING TRICKIER TRICKING TRILLING
TRIMMEST TRIMMING TRIPLING TRIPPING TROLLING TROOPING TROPHIES TROTTING TROUBLED TROUBLES TRUCKING
TRUDGING TRUMPETS TRUMPING TRUSSING TRUSTING TUMBLING TUSSLING TUTORING TWANGING TWEAKING TWEETING
TWINKLED TWINKLES TWINNING TWIRLING TWISTING TWITCHED TWITCHES UNBARRED UNCAPPED UNCOILED UNCORKED
UNFOLDED UNFURLED UNHOOKED UNIFORMS UNLOADED UNLOCKED UNMASKED UNPACKED UNPINNED UNROLLED UNSEALED
UNSEATED UNVEILED UNZIPPED UPDATING UPENDING UPLIFTED UPLOADED UPROOTED USHERING USURPING UTTERING
VACATING VANISHED VANISHES VAULTING VEHICLES VERIFIED VERIFIES VERSIONS VILLAGES VISITING VISITORS
VOLLEYED VORTEXES VOUCHING VOYAGING WACKIEST WADDLING WAFFLING WAGERING WAGGLING WALLOPED WALLOWED
WALRUSES WALTZING WANDERED WARBLING WARRIORS WATCHING WATERING WAVERING WEAKENED WEARIEST WEARYING
WEEDIEST WEEKENDS WEIGHING WEIRDEST WELCOMED WELCOMES WHACKING WHEELING WHEEZING WHETTING WHIFFING
WHINNIED WHINNIES WHIPPING WHIRLING WHIRRING WHISKING WHISPERS WHISTLED WHISTLES WHOOPING WIDENING
WIELDING WIGGLING WINCHING WINDIEST WINERIES WISPIEST WITHERED WITTIEST WOBBLING WONDERED WOODIEST
WOOZIEST WORDIEST WORRYING WOUNDING WRAPPING WREAKING WRECKING WRENCHED WRENCHES WRESTLED WRESTLES
WRETCHES WRITHING YEARNING YIELDING YODELING YOUNGEST YUMMIEST ZESTIEST
