1: WILT RANG, spares N L, 12 windows
\.\.-   -./l\
.,T,I   .,T,I
|G#.-   /G#.|
.,.,W   n,.,W
-AR<^   \AR<^

2: KIND WHIM, spares W N, 12 windows
>.-H|   >w-H\
v,.,I   v,.,I
K.#M|   K.#M/
I,D,.   I,D,.
|.|.|   \n/.|

3: BUNK SLAP, spares K L, 12 windows
>B/U\   >B-U\
v,.,N   v,.,N
S.#.|   S.#k/
.,P,D   l,P,D
\A-.-   \A/./

4: TRIP DUNE, spares N R, 12 windows
|./.-   /./n\
.,E,U   .,E,U
|P#.D   /P#.D
I,.,^   I,.,^
|.\T<   \r-T<

5: SHAME SPEAK, spares S H, 20 windows
..\L\./   ..\L/.|
.,.,E,.   .,.,E,.
-./A|.H   /h-A\.H
S,T,M,T   S,T,M,T
|.#E|.\   |.#E/s\
.,K,^,P   .,K,^,P
-<-.AE|   \<\.AE/

6: SCARE STABLE, spares E S, 25 windows
\./...-   /.\.../
S,C,.,A   S,C,.,A
/NA./.U   |NA.|.U
^,R,G,C   ^,R,G,C
/.\.#E\   /.\e#E\
.,^,N,L   s,^,N,L
|T\A-B\   \T-A-B/

7: THANK BOOST, spares S H, 20 windows
..|B/</   ../B-<-
.,O,S,H   .,O,S,H
\.|O\.\   /.\O-s\
T,.,W,T   T,h,W,T
|V-W#./   |V|W#./
^,A,K,.   ^,A,K,.
..|N\..   ..\N/..

8: SPARK BLAST, spares B S, 20 windows
/R->|W/   /R\>\W|
A,K,.,I   A,K,b,I
|T#T-L\   |T#T\L\
P,T,.,A   P,T,.,A
/./.\S|   \.-s\S/
.,.,^,.   .,.,^,.
../....   ..\....

9: MEET HUG SOON, spares O E, 15 windows
-.-E-.\   -./E-e\
.,T,v,M   .,T,v,M
\N#...|   /N#...|
O,G,H,^   O,G,H,^
|.|U|..   \o\U/..
.,S,L,S   .,S,L,S
.>/P\.\   .>/P/.-

10: FOLD ALIKE BEGAN, spares G A, 26 windows
|F\O/..   /F-O\..
^,v,.,.   ^,v,.,.
->\.LI-   />\aLI\
W,B,D,K   W,B,D,K
|.ET#E|   |.ET#E/
.,.,N,.   .,g,N,.
|.\A-.\   \.\A/./

11: POEM CLUE BOWL, spares L L, 18 windows
.>\RA>-   .>\RA>\
.,C,.,B   .,C,.,B
\./W/O|   /l/W-O/
U,.,Y,E   U,l,Y,E
/E#>-P-   \E#>-P\
.,M,G,.   .,M,G,.
..|E\O\   ..\E-O/

12: BEND SNIP SPILL, spares S S, 22 windows
..\I|..   ../I\..
.,P,N,.   .,P,N,.
-D#L|.|   /D#L\s\
N,v,L,^   N,v,L,^
\A|I/.v   |A|I|.v
E,.,I,.   E,.,I,s
\B/M\P|   \B/M\P/

13: SPINE GIVEN FORGET, spares T N, 35 windows
|A/./G/I\   -A/.\G\I-
v,P,I,.,L   v,P,I,.,L
|S/E/N\S\   \S/E\N\S-
G,V,.,E,E   G,V,n,E,E
-RIT#.|.-   /RIT#././
O,.,.,M,T   O,.,t,M,T
-RGE/.|..   /RGE/./..
O,^,v,.,.   O,^,v,.,.
-F/.\NO.-   \F-./NO.|

14: PURSE SCARCE BEAST, spares C A, 35 windows
../W|<\<|   ..-W/</<\
.,A,P,B,V   .,A,P,B,V
-.|.-U|E\   /./c\U\E\
.,R,E,R,.   .,R,E,R,a
/A-Y#TS.-   /A/Y#TS./
C,P,E,.,.   C,P,E,.,.
/./H/./..   \.\H\./..
N,S,Z,I,.   N,S,Z,I,.
|O/<\P-..   -O\</P-..

15: DESSERT CABLE JOINT, spares S T, 41 windows
|.|C\....   |./C\....
v,.,A,.,.   v,.,A,.,.
-.\R\B|T-   \./R\B\T/
.,E,T,L,S   .,E,T,L,S
/.\.#E-J<   /s/t#E/J<
S,N,Y,O,.   S,N,Y,O,.
\O\I-.-.A   |O\I-./.A
E,O,T,H,C   E,O,T,H,C
\D\.-<\.-   \D-.-<|.|

16: FEAST DREAD LEAN, spares S R, 26 windows
..-T|E/./   ..\T/E\.-
.,N,.,L,E   .,N,.,L,E
../T/./<.   ../T\.\<.
.,.,.,A,.   .,s,.,A,.
/R/.#N/..   /R|.#N/..
O,A,.,I,.   O,A,.,I,.
\E\D|D-A|   /E/D\D\A/
F,^,.,A,.   F,^,r,A,.
-<|B|E|.|   \<\B\E/.\

17: BROOD YOURS SHARK DRAFT, spares Y D, 40 windows
/>/F/H/A\   |>\F/H\A-
O,.,A,S,V   O,y,A,S,V
|O/F-.-.<   /O/F\.\.<
U,A,T,R,v   U,A,T,R,v
/.RS#K-A/   \.RS#K/A|
E,.,D,.,B   E,d,D,.,B
-H/.O.A.-   |H|.O.A.|
.,.,O,O,R   .,.,O,O,R
..|</.\.-   ..\<\.-./

18: TART GLADE BROOK MESSY, spares E R, 36 windows
.>-U-A-..   .>\U/A\..
.,G,.,R,.   .,G,.,R,.
-L-T-.-..   /L/T/./..
A,^,T,A,.   A,^,T,A,.
-.D.#././   \.De#.-.\
I,.,K,M,Y   I,.,K,M,Y
\.OO\<\A\   /rOO/<|A|
.,.,M,L,S   .,.,M,L,S
-B/</E-S\   \B-<\E-S/

19: DIET BULB BADGER CHEAP, spares R C, 37 windows
|R|.\A/./   \R-./A\.|
I,N,D,B,U   I,N,D,B,U
/I\G/B\.<   /I/G/B\.<
.,E,.,L,M   .,E,.,L,M
B>|.#P-.\   B>\r#P\.\
.,.,T,A,U   .,c,T,A,U
|D\HE.-B/   /D\HE./B/
^,.,I,^,.   ^,.,I,^,.
../.-D/..   ..\./D\..

20: BROAD SWITCH RENEW STORE, spares B S, 45 windows
/W.<|O-..   /Ws</O\..
I,v,R,A,.   I,v,R,A,.
..-./.\.\   ..\b/./.\
T,I,D,E,N   T,I,D,E,N
|C/H#W/E-   \C-H#W/E/
A,L,E,R,S   A,L,E,R,S
|<ON-.\.-   /<ON\.\.\
S,.,P,R,^   S,.,P,R,^
\.-T-O\..   \.-T-O/..

1969-12-31: MOUTH PRAISE FANG, spares P U, 31 windows
/.|.\T|H/   /.\./T\H-
^,F,.,.,S   ^,F,.,u,S
|A/S-S|A|   |A|S|S|A/
.,A,H,O,v   .,A,H,O,v
..|N#E|M|   ..|N#E\M/
.,N,.,S,R   .,N,.,S,R
..|G|.|I\   ..\G/p\I\
.,.,^,R,A   .,.,^,R,A
\...../.|   |.....\./

2027-01-08: STRUCK IGNITE SWORD, spares S S, 40 windows
\I/T/....   /I-T\....
N,A,.,.,.   N,A,.,.,.
|U/</.-<-   |U/<|./<-
G,.,E,.,I   G,.,E,s,I
/I\D#S\T/   \I/D#S\T\
.,R,K,S,.   .,R,K,S,.
..\.-CUR\   ..\.\CUR/
N,.,O,F,v   N,.,O,F,v
\.\A/W-.-   -.|A\W-s/

2028-02-29: ACROSS AREA FACTOR, spares F A, 36 windows
|.|C|H\G|   |./C\H\G|
.,T,A,v,Y   .,T,A,v,Y
\ROS|.\.-   /ROS\f/.\
.,.,S,.,M   .,.,S,.,M
/C\R#.\.-   \C\R#.-.\
.,.,D,E,A   .,a,D,E,A
..|PAG/E\   ..|PAG/E/
.,^,v,R,E   .,^,v,R,E
..\H\A-R-   ../H\A/R|

9999-12-31: SMASH PREACH BROKEN, spares S N, 40 windows
|>\P\O-.|   |>-P\O\.\
A,N,.,.,.   A,N,.,.,.
../E/R/..   ..\E\R\..
S,T,W,.,.   S,T,W,.,.
\H-.#.EK|   /H-.#nEK\
S,S,H,A,O   S,S,H,A,O
|A/M\C/<|   \A-M\C/<|
.,.,.,B,R   .,.,s,B,R
../>-B\./   ..|>/B\./
