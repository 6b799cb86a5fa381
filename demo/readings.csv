name,unit,bytes,count,decimals,importance,fresh_ms,safety_min_hz,low,high
pack_voltage,V,2,1,2,10,200,1,100,151.2
pack_current,A,2,1,2,10,100,1,-20,40
cell_temp_max,C,2,1,1,10,500,0.5,,40.5
cell_voltage_min,V,2,1,3,10,500,0.5,2.8,
speed,km/h,2,1,1,8,100,,,
motor_current,A,2,1,1,5,100,,,
array_power,W,2,1,0,6,200,,,
motor_temp,C,2,1,1,4,1000,,,90
odometer,km,4,1,3,2,2000,,,
tire_pressures,bar,1,4,1,3,5000,,3,
cell_voltages,V,2,36,3,3,500,,2.8,4.2
