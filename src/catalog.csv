code,description,kind,channels,width_mm,voltage,current_ma
DI4,"4 digital inputs",DI,4,12,24VDC,120
DI8,"8 digital inputs",DI,8,12,24VDC,240
DI16,"16 digital inputs",DI,16,18.5,24VDC,480
DO2-H,"2 high-current outputs",DO,2,12,24VDC,4000
DO4,"4 digital outputs",DO,4,12,24VDC,2000
DO8,"8 digital outputs",DO,8,12,24VDC,3200
AI2,"2 analog inputs, 4-20 mA",AI,2,12,24VDC,90
AI4-T,"4 thermocouple inputs",AI,4,18.5,24VDC,150
AO2,"2 analog outputs, 0-10 V",AO,2,12,24VDC,160
DI4-5V,"4 fast TTL inputs",DI,4,12,5VDC,350
DI2-AC,"2 mains inputs",DI,2,12,230VAC,20
DO2-AC,"2 mains relay outputs",DO,2,24,230VAC,2000
F24-4,"Feed, 24 V DC, 4 A",feed,,12,24VDC,4000
F24-10,"Feed, 24 V DC, 10 A",feed,,24,24VDC,10000
F5-1,"Feed, 5 V DC, 1 A",feed,,12,5VDC,1000
F230-6,"Feed, 230 V AC, 6 A",feed,,24,230VAC,6000
