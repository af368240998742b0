# A made-up well, logged upward and saved as wrapped LAS 1.2.
~VERSION INFORMATION
 VERS.                1.20:   CWLS LOG ASCII STANDARD - VERSION 1.20
 WRAP.                 YES:   MULTIPLE LINES PER DEPTH STEP
~WELL INFORMATION
#MNEM.UNIT       DATA TYPE    INFORMATION
 STRT.FT          6502.000:
 STOP.FT          6400.000:
 STEP.FT            -0.500:
 NULL.           -999.2500:   NULL VALUE: NO READING
 COMP.             COMPANY:   DUNE ENERGY CO. LTD.
 WELL.                WELL:   SAHBA NO. 12
 DATE.            LOG DATE:   13-DEC-86 14:30
~CURVE INFORMATION
 DEPT.FT                  :   1  DEPTH
 GR  .GAPI                :   2  GAMMA RAY
 RHOB.G/C3                :   3  BULK DENSITY
 NPHI.V/V                 :   4  NEUTRON POROSITY: LIMESTONE
 ILD .OHM.M               :   5  DEEP RESISTIVITY
~PARAMETER INFORMATION
 BHT .DEGF          212.00:   BOTTOM HOLE TEMPERATURE
 TCS .HH:MM          09:15:   TIME CIRCULATION STOPPED
~OTHER
 The density tool stuck near 6501 ft.
~TOPS
 ARAB-D  6500.5
~A
6502.000
   45.100    2.5500
   0.1200   105.600
6501.500
   47.250-999.2500
   0.1350    98.100
6501.000
   52.000   -999.25
   0.1410  1.05E+02
6500.500
  -999.25    2.4875
   0.1500    87.000
