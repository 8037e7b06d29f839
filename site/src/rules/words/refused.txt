ABETED ABETING ABUTED ABUTING AVERED AVERING BEGETING DOPEYER DOPEYEST EMITED EMITING GOOEYER
GOOEYEST OMITED OMITING
