code,description,kind,channels,width_mm,voltage,current_ma
DI3,Three inputs,DI,3,8,24VDC,400
DO9,Nine outputs,DO,9,12.5,24VAC,700
AI1,One probe,AI,1,8,24VDC,600
AO2,Two setpoints,AO,2,8,24VDC,500
WIDE,Wide feed,feed,,20,24VDC,1500
STRONG,Strong feed,feed,,10,24VDC,1200
WEAK,Weak feed,feed,,10,24VDC,1000
AC,AC feed,feed,,15,24VAC,1400
