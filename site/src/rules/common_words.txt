ABILITY ABSENCE ABSOLUTE ABSTRACT ACADEMIC ACADEMY ACCEPTED ACCIDENT ACCOUNT ACCURACY ACCURATE
ACCUSED ACHIEVE ACHIEVED ACQUIRE ACQUIRED ACTIVITY ACTUALLY ADDITION ADDRESS ADEQUATE ADJACENT
ADVANCE ADVANCED ADVERSE ADVISED ADVISER ADVISORY ADVOCATE AFFECTED AGAINST AIRCRAFT AIRLINE AIRPORT
ALCOHOL ALLEGED ALLIANCE ALREADY ALTHOUGH ALUMINUM ANALYSIS ANALYST ANCIENT ANNOUNCE ANOTHER ANXIETY
ANXIOUS ANYBODY ANYTHING ANYWHERE APPARENT APPENDIX APPLIED APPROACH APPROVAL ARGUMENT ARRANGE
ARRIVAL ARTICLE ARTISTIC ASSAULT ASSEMBLY ASSUMED ASSUMING ASSURED ATHLETIC ATTACHED ATTEMPT
ATTITUDE ATTORNEY ATTRACT AUCTION AUDIENCE AUTONOMY AVERAGE AVIATION BACHELOR BACKING BACTERIA
BALANCE BANKING BARRIER BASEBALL BATHROOM BATTERY BEARING BEATING BECAUSE BECOMING BEDROOM BEHAVIOR
BELIEVE BENEATH BENEFIT BESIDES BETWEEN BILLION BINDING BIRTHDAY BOUNDARY BREAKING BREEDING BROTHER
BROUGHT BUILDING BULLETIN BURNING BUSINESS CABINET CALENDAR CALIBER CALLING CAMPAIGN CAPABLE
CAPACITY CAPITAL CAPTAIN CAPTION CAPTURE CAREFUL CARRIER CASUALTY CATCHING CATEGORY CATHOLIC CAUTION
CAUTIOUS CEILING CELLULAR CENTRAL CENTURY CEREMONY CERTAIN CHAIRMAN CHAMBER CHAMPION CHANNEL CHAPTER
CHARITY CHARTER CHECKED CHEMICAL CHICKEN CHILDREN CHRONIC CIRCUIT CIRCULAR CIVILIAN CLASSES CLASSIC
CLEARING CLIMATE CLINICAL CLOSING CLOSURE CLOTHES CLOTHING COLLAPSE COLLECT COLLEGE COLONIAL
COLORFUL COMBINE COMFORT COMMAND COMMENCE COMMENT COMMERCE COMPACT COMPANY COMPARE COMPETE COMPLAIN
COMPLETE COMPLEX COMPOSED COMPOUND COMPRISE COMPUTER CONCEPT CONCERN CONCERT CONCLUDE CONCRETE
CONDUCT CONFIRM CONFLICT CONFUSED CONGRESS CONNECT CONSENT CONSIDER CONSIST CONSTANT CONSUMER
CONTACT CONTAIN CONTENT CONTEST CONTEXT CONTINUE CONTRARY CONTRAST CONTROL CONVERT CONVINCE CORRECT
CORRIDOR COUNCIL COUNSEL COUNTER COUNTRY COVERAGE COVERING CREATION CREATIVE CRIMINAL CRITICAL
CROSSING CRUCIAL CRYSTAL CULTURAL CULTURE CURRENCY CURRENT CUSTOMER CUTTING DATABASE DAUGHTER
DAYLIGHT DEADLINE DEALING DECIDED DECIDING DECISION DECLINE DECREASE DEFAULT DEFENCE DEFERRED
DEFICIT DEFINITE DELICATE DELIVER DELIVERY DEMOCRAT DENSITY DEPOSIT DESCRIBE DESIGNER DESKTOP
DESPITE DESTROY DETAILED DEVELOP DEVOTED DIABETES DIALOGUE DIAMETER DIAMOND DIGITAL DIRECTLY
DIRECTOR DISABLED DISASTER DISCLOSE DISCOUNT DISCOVER DISCUSS DISEASE DISORDER DISPLAY DISPOSAL
DISPUTE DISTANCE DISTANT DISTINCT DISTRICT DIVERSE DIVIDED DIVIDEND DIVISION DOCTRINE DOCUMENT
DOMESTIC DOMINANT DOUBTFUL DRAMATIC DRAWING DRESSING DRIVING DROPPING DURATION DYNAMIC DYNAMICS
EARNINGS EASTERN ECONOMIC ECONOMY EDITION EDUCATED EFFICACY EIGHTEEN ELDERLY ELECTION ELECTRIC
ELEMENT ELIGIBLE EMERGING EMPHASIS EMPLOYEE ENDEAVOR ENGAGED ENGAGING ENGINEER ENHANCE ENORMOUS
ENTIRELY ENTRANCE ENVELOPE EQUALITY EQUATION ESSENCE ESTIMATE EVALUATE EVENING EVENTUAL EVERYDAY
EVERYONE EVIDENCE EVIDENT EXACTLY EXAMINE EXAMPLE EXCHANGE EXCITED EXCITING EXCLUDE EXERCISE EXHIBIT
EXPENSE EXPLAIN EXPLICIT EXPLORE EXPOSURE EXPRESS EXTENDED EXTERNAL EXTREME FACILITY FACTORY FACULTY
FAILING FAILURE FAMILIAR FASHION FEATURE FEATURED FEDERAL FEEDBACK FEELING FESTIVAL FICTION FIFTEEN
FILLING FINALLY FINANCE FINDING FINISHED FIREWALL FISHING FITNESS FLAGSHIP FLEXIBLE FLOATING
FOOTBALL FOOTHILL FORECAST FOREIGN FOREMOST FOREVER FORMERLY FORMULA FORTUNE FORWARD FOUNDER
FOURTEEN FRACTION FREEDOM FREQUENT FRIENDLY FRONTIER FUNCTION FURTHER GALLERY GATEWAY GENERAL
GENERATE GENEROUS GENETIC GENUINE GIGABIT GOODWILL GOVERNOR GRADUATE GRAPHICS GRATEFUL GREATER
GUARDIAN GUIDANCE HANDLING HANGING HARDWARE HEADING HEALTHY HEARING HEAVILY HELPFUL HELPING HERITAGE
HERSELF HIGHLAND HIGHWAY HIMSELF HISTORIC HISTORY HOLDING HOLIDAY HOMELESS HOMEPAGE HOSPITAL HOUSING
HOWEVER HUMANITY HUNDRED HUSBAND IDENTIFY IDENTITY IDEOLOGY ILLEGAL ILLNESS IMAGINE IMAGING IMPERIAL
IMPROVE INCIDENT INCLUDE INCLUDED INCREASE INDICATE INDIRECT INDUSTRY INFORMAL INFORMED INHERENT
INITIAL INITIATE INNOCENT INQUIRY INSIGHT INSPIRED INSTALL INSTANCE INSTANT INSTEAD INTEGRAL
INTENDED INTENSE INTERACT INTEREST INTERIM INTERIOR INTERNAL INTERVAL INTIMATE INTRANET INVASION
INVOLVE INVOLVED ISOLATED JOINTLY JOURNAL JOURNEY JUDGMENT JUDICIAL JUNCTION JUSTICE JUSTIFY KEEPING
KEYBOARD KILLING KINGDOM KITCHEN KNOWING LANDING LANDLORD LANGUAGE LARGELY LASTING LAUGHTER LEADING
LEARNED LEARNING LEISURE LEVERAGE LIBERAL LIBERTY LIBRARY LICENSE LIFETIME LIGHTING LIKEWISE LIMITED
LIMITING LISTING LITERARY LOCATION LOGICAL LOYALTY MACHINE MAGAZINE MAGNETIC MAINTAIN MAJORITY
MANAGER MARGINAL MARRIAGE MARRIED MASSIVE MATERIAL MATURITY MAXIMIZE MAXIMUM MEANING MEANTIME
MEASURE MEASURED MEDICAL MEDICINE MEDIEVAL MEETING MEMORIAL MENTION MERCHANT MESSAGE MIDNIGHT
MILITARY MILLION MINERAL MINIMAL MINIMIZE MINIMUM MINISTER MINISTRY MINORITY MISSING MISSION MISTAKE
MIXTURE MOBILITY MODELING MODERATE MOMENTUM MONETARY MONITOR MONTHLY MOREOVER MORNING MORTGAGE
MOUNTAIN MOUNTING MOVEMENT MULTIPLE MUSICAL MYSTERY NATIONAL NATURAL NEGATIVE NEITHER NERVOUS
NETWORK NEUTRAL NINETEEN NORTHERN NOTABLE NOTEBOOK NOTHING NOWHERE NUCLEAR NUMEROUS NURSING OBSERVER
OBVIOUS OCCASION OFFENSE OFFERING OFFICER OFFICIAL OFFSHORE ONGOING OPENING OPERATE OPERATOR OPINION
OPPONENT OPPOSITE OPTICAL OPTIMISM OPTIONAL ORDINARY ORGANIC ORGANIZE ORIGINAL OUTCOME OUTDOOR
OUTLOOK OUTSIDE OVERALL OVERCOME OVERHEAD OVERSEAS OVERVIEW PACIFIC PACKAGE PAINTED PAINTING
PARALLEL PARENTAL PARKING PARTIAL PARTNER PASSAGE PASSING PASSION PASSIVE PATENTED PATIENCE PATIENT
PATTERN PAYABLE PAYMENT PEACEFUL PENALTY PENDING PENSION PERCENT PERFECT PERFORM PERHAPS PERIODIC
PERSONAL PERSUADE PETITION PHOENIX PHYSICAL PICKING PICTURE PIONEER PIPELINE PLASTIC PLATFORM
PLEASANT PLEASURE POINTED POLITICS POPULAR PORTABLE PORTION PORTRAIT POSITION POSITIVE POSSIBLE
POVERTY POWERFUL PRACTICE PRECIOUS PRECISE PREDICT PREGNANT PREMIER PREMIUM PREPARE PRESENCE PRESENT
PRESERVE PRESSING PRESSURE PREVENT PREVIOUS PRIMARY PRINCESS PRINTER PRINTING PRIORITY PRIVACY
PRIVATE PROBABLE PROBABLY PROBLEM PROCEED PROCESS PRODUCE PRODUCER PRODUCT PROFILE PROFOUND PROGRAM
PROGRESS PROJECT PROMISE PROMOTE PROPERTY PROPOSAL PROSPECT PROTECT PROTEIN PROTEST PROTOCOL PROVIDE
PROVIDED PROVIDER PROVINCE PUBLICLY PUBLISH PURCHASE PURPOSE PURSUANT PUSHING QUALIFY QUALITY
QUANTITY QUARTER QUESTION QUICKLY RADICAL RAILWAY RATIONAL REACTION READILY READING REALITY REALIZE
RECEIPT RECEIVE RECEIVED RECEIVER RECENTLY RECOVER RECOVERY REFLECT REGIONAL REGISTER REGULAR
RELATED RELATION RELATIVE RELEASE RELEVANT RELIABLE RELIANCE RELIGION REMAINS REMEMBER REMOVAL
REMOVED RENOWNED REPEATED REPLACE REPORTER REPUBLIC REQUEST REQUIRE REQUIRED RESEARCH RESERVE
RESERVED RESIDENT RESIGNED RESOLVE RESOURCE RESPECT RESPOND RESPONSE RESTORE RESTRICT RETIRED
REVENUE REVERSE REVISION RIGOROUS ROLLOUT ROMANTIC ROUTINE RUNNING SAMPLING SATISFY SCENARIO
SCHEDULE SCIENCE SCRUTINY SEASONAL SECONDLY SECTION SECURITY SEGMENT SENSIBLE SENTENCE SEPARATE
SEQUENCE SERGEANT SERIOUS SERVICE SERVING SESSION SETTING SEVENTH SEVERAL SHIPPING SHORTAGE SHORTLY
SHOULDER SHOWING SILENCE SILICON SIMILAR SIMPLIFY SITTING SITUATED SIXTEEN SKILLED SLIGHTLY SMOKING
SOCIETY SOFTWARE SOLUTION SOMEBODY SOMEHOW SOMEONE SOMEWHAT SOUTHERN SPEAKER SPEAKING SPECIAL
SPECIES SPECIFIC SPECTRUM SPONSOR SPORTING STANDARD STANDING STATION STERLING STORAGE STRAIGHT
STRANGE STRATEGY STRENGTH STRETCH STRIKING STRUGGLE STUDENT STUDIED STUNNING SUBJECT SUBURBAN
SUCCEED SUCCESS SUDDENLY SUGGEST SUITABLE SUMMARY SUPERIOR SUPPORT SUPPOSE SUPPOSED SUPREME SURFACE
SURGERY SURGICAL SURPLUS SURPRISE SURVIVAL SURVIVE SUSPECT SUSTAIN SWEEPING SWIMMING SYMBOLIC
SYMPATHY SYNDROME TACTICAL TAILORED TAKEOVER TANGIBLE TAXATION TAXPAYER TEACHER TEACHING TELECOM
TELLING TENDENCY TENSION TERMINAL TERRIBLE THEATRE THERAPY THEREBY THINKING THIRTEEN THOROUGH
THOUGHT THOUSAND THROUGH TOGETHER TONIGHT TOTALLY TOUCHED TOUCHING TOWARDS TRACKING TRAFFIC TRAINING
TRANSFER TRAVELED TREASURY TRIANGLE TROPICAL TROUBLE TURNING TURNOVER TYPICAL ULTIMATE UMBRELLA
UNIFORM UNIVERSE UNKNOWN UNLAWFUL UNLIKELY UNUSUAL UPGRADE UPSCALE USUALLY UTILITY VALUABLE VARIABLE
VARIETY VARIOUS VEHICLE VENTURE VERSION VERTICAL VETERAN VICTORY VIEWING VILLAGE VIOLENCE VIOLENT
VIRTUAL VISIBLE VOLATILE WAITING WALKING WANTING WARNING WARRANT WARRANTY WEAKNESS WEARING WEATHER
WEBCAST WEBSITE WEDDING WEEKEND WEIGHTED WELCOME WELFARE WESTERN WHATEVER WHEREAS WHETHER WILDLIFE
WILLING WINNING WIRELESS WITHDRAW WITHOUT WITNESS WOODLAND WORKING WORKSHOP WRITING WRITTEN YOURSELF
