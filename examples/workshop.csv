material,height_mm
resin,0.3
resin,0.8
swell paper,0.4
swell paper,0.6
