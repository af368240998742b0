~Version
VERS  .        2.0                      : CWLS LOG ASCII STANDARD - VERSION 2.0
WRAP  .        NO                       : ONE LINE PER DEPTH STEP
~Well
STRT  .FT      6500.500                 : START DEPTH
STOP  .FT      6502.000                 : STOP DEPTH
STEP  .FT      0.5                      : STEP
NULL  .        -999.2500                : NULL VALUE
COMP  .        DUNE ENERGY CO. LTD.     : COMPANY
WELL  .        SAHBA NO. 12             : WELL
DATE  .        13-DEC-86 14:30          : LOG DATE
~Curve
DEPT  .FT                               : 1  DEPTH
GR    .GAPI                             : 2  GAMMA RAY
RHOB  .G/C3                             : 3  BULK DENSITY
NPHI  .V/V                              : 4  NEUTRON POROSITY; LIMESTONE
ILD   .OHM.M                            : 5  DEEP RESISTIVITY
~Parameter
BHT   .DEGF    212.00                   : BOTTOM HOLE TEMPERATURE
TCS   .HH:MM   09:15                    : TIME CIRCULATION STOPPED
~Other
The density tool stuck near 6501 ft.
~TOPS
ARAB-D  6500.5
~A     DEPT        GR      RHOB   NPHI      ILD
   6500.500 -999.2500    2.4875 0.1500   87.000
   6501.000    52.000 -999.2500 0.1410 1.05E+02
   6501.500    47.250 -999.2500 0.1350   98.100
   6502.000    45.100    2.5500 0.1200  105.600
