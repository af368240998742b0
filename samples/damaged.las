~V
VERS. 2.0 :
WRAP. NO :
~W
STRT.M 100.0 :
STOP.M 101.5 :
STEP.M 0.5 :
NULL. -999.25 :
~C
DEPT.M :
GR.GAPI :
RHOB.G/C3 :
~A
100.0 10 2.1
100.5 ***** 2.2
101.0 30
101.5 40 2.4
