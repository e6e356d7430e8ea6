volunteer,material,height_mm,tiles,correct
Amara,resin,0.5,4,yes
Amara,resin,0.3,4,yes
Amara,resin,0.3,4,yes
Amara,resin,0.1,4,no
Amara,resin,0.1,4,yes
Amara,resin,0.1,4,yes
Amara,resin,0.8,4,yes
Amara,resin,0.3,4,yes
Amara,resin,0.8,4,yes
Amara,resin,0.2,4,yes
Amara,resin,0.1,4,yes
Amara,resin,0.8,4,yes
Amara,resin,0.3,4,yes
Amara,resin,0.5,4,no
Amara,resin,0.1,4,yes
Amara,resin,0.5,4,yes
Amara,resin,0.5,4,yes
Amara,resin,0.5,4,yes
Amara,resin,0.2,4,yes
Amara,resin,0.8,4,yes
Amara,resin,0.5,4,yes
Amara,resin,0.8,4,yes
Amara,resin,0.2,4,yes
Amara,resin,0.1,4,no
Amara,resin,0.2,4,yes
Amara,resin,0.2,4,yes
Amara,resin,0.3,4,yes
Amara,resin,0.2,4,yes
Amara,resin,0.8,4,yes
Amara,resin,0.3,4,yes
Amara,swell paper,0.1,4,no
Amara,swell paper,0.5,4,yes
Amara,swell paper,0.3,4,yes
Amara,swell paper,0.5,4,yes
Amara,swell paper,0.2,4,no
Amara,swell paper,0.3,4,no
Amara,swell paper,0.3,4,yes
Amara,swell paper,0.2,4,no
Amara,swell paper,0.5,4,yes
Amara,swell paper,0.8,4,yes
Amara,swell paper,0.3,4,yes
Amara,swell paper,0.1,4,yes
Amara,swell paper,0.8,4,yes
Amara,swell paper,0.8,4,yes
Amara,swell paper,0.8,4,yes
Amara,swell paper,0.1,4,no
Amara,swell paper,0.1,4,yes
Amara,swell paper,0.3,4,yes
Amara,swell paper,0.1,4,no
Amara,swell paper,0.5,4,yes
Amara,swell paper,0.3,4,yes
Amara,swell paper,0.5,4,yes
Amara,swell paper,0.5,4,yes
Amara,swell paper,0.8,4,yes
Amara,swell paper,0.8,4,yes
Amara,swell paper,0.2,4,yes
Amara,swell paper,0.2,4,no
Amara,swell paper,0.1,4,yes
Amara,swell paper,0.2,4,no
Amara,swell paper,0.2,4,yes
Ben,resin,0.1,4,no
Ben,resin,0.8,4,yes
Ben,resin,0.2,4,yes
Ben,resin,0.2,4,yes
Ben,resin,0.5,4,yes
Ben,resin,0.3,4,yes
Ben,resin,0.8,4,yes
Ben,resin,0.3,4,yes
Ben,resin,0.5,4,yes
Ben,resin,0.1,4,yes
Ben,resin,0.1,4,no
Ben,resin,0.1,4,no
Ben,resin,0.8,4,yes
Ben,resin,0.8,4,yes
Ben,resin,0.2,4,no
Ben,resin,0.8,4,yes
Ben,resin,0.5,4,yes
Ben,resin,0.3,4,yes
Ben,resin,0.2,4,yes
Ben,resin,0.5,4,yes
Ben,resin,0.3,4,yes
Ben,resin,0.1,4,yes
Ben,resin,0.3,4,yes
Ben,resin,0.2,4,yes
Ben,resin,0.3,4,yes
Ben,resin,0.5,4,yes
Ben,resin,0.1,4,no
Ben,resin,0.2,4,no
Ben,resin,0.8,4,yes
Ben,resin,0.5,4,no
Ben,swell paper,0.1,4,yes
Ben,swell paper,0.1,4,yes
Ben,swell paper,0.5,4,yes
Ben,swell paper,0.8,4,yes
Ben,swell paper,0.1,4,no
Ben,swell paper,0.3,4,yes
Ben,swell paper,0.5,4,yes
Ben,swell paper,0.8,4,yes
Ben,swell paper,0.2,4,yes
Ben,swell paper,0.2,4,no
Ben,swell paper,0.3,4,yes
Ben,swell paper,0.3,4,yes
Ben,swell paper,0.2,4,no
Ben,swell paper,0.1,4,no
Ben,swell paper,0.8,4,yes
Ben,swell paper,0.1,4,no
Ben,swell paper,0.5,4,yes
Ben,swell paper,0.5,4,yes
Ben,swell paper,0.1,4,no
Ben,swell paper,0.2,4,yes
Ben,swell paper,0.2,4,no
Ben,swell paper,0.8,4,yes
Ben,swell paper,0.8,4,yes
Ben,swell paper,0.5,4,yes
Ben,swell paper,0.2,4,no
Ben,swell paper,0.5,4,yes
Ben,swell paper,0.3,4,no
Ben,swell paper,0.8,4,yes
Ben,swell paper,0.3,4,yes
Ben,swell paper,0.3,4,yes
Chen,resin,0.5,4,yes
Chen,resin,0.1,4,yes
Chen,resin,0.3,4,yes
Chen,resin,0.5,4,yes
Chen,resin,0.3,4,yes
Chen,resin,0.3,4,yes
Chen,resin,0.8,4,yes
Chen,resin,0.5,4,yes
Chen,resin,0.3,4,yes
Chen,resin,0.5,4,yes
Chen,resin,0.5,4,yes
Chen,resin,0.2,4,yes
Chen,resin,0.8,4,yes
Chen,resin,0.1,4,no
Chen,resin,0.2,4,yes
Chen,resin,0.8,4,yes
Chen,resin,0.3,4,yes
Chen,resin,0.3,4,yes
Chen,resin,0.2,4,yes
Chen,resin,0.8,4,yes
Chen,resin,0.1,4,no
Chen,resin,0.1,4,no
Chen,resin,0.5,4,yes
Chen,resin,0.2,4,yes
Chen,resin,0.8,4,yes
Chen,resin,0.1,4,yes
Chen,resin,0.1,4,yes
Chen,resin,0.2,4,yes
Chen,resin,0.2,4,yes
Chen,resin,0.8,4,yes
Chen,swell paper,0.3,4,yes
Chen,swell paper,0.8,4,yes
Chen,swell paper,0.8,4,yes
Chen,swell paper,0.1,4,yes
Chen,swell paper,0.1,4,no
Chen,swell paper,0.5,4,yes
Chen,swell paper,0.1,4,no
Chen,swell paper,0.8,4,yes
Chen,swell paper,0.3,4,no
Chen,swell paper,0.2,4,no
Chen,swell paper,0.1,4,no
Chen,swell paper,0.8,4,yes
Chen,swell paper,0.2,4,yes
Chen,swell paper,0.8,4,yes
Chen,swell paper,0.2,4,no
Chen,swell paper,0.2,4,no
Chen,swell paper,0.1,4,yes
Chen,swell paper,0.2,4,yes
Chen,swell paper,0.5,4,yes
Chen,swell paper,0.8,4,yes
Chen,swell paper,0.3,4,yes
Chen,swell paper,0.1,4,no
Chen,swell paper,0.2,4,no
Chen,swell paper,0.5,4,yes
Chen,swell paper,0.5,4,no
Chen,swell paper,0.3,4,yes
Chen,swell paper,0.5,4,yes
Chen,swell paper,0.5,4,yes
Chen,swell paper,0.3,4,yes
Chen,swell paper,0.3,4,no
Dana,resin,0.3,4,yes
Dana,resin,0.5,4,yes
Dana,resin,0.5,4,yes
Dana,resin,0.2,4,yes
Dana,resin,0.8,4,yes
Dana,resin,0.8,4,yes
Dana,resin,0.5,4,yes
Dana,resin,0.5,4,yes
Dana,resin,0.5,4,no
Dana,resin,0.3,4,yes
Dana,resin,0.8,4,yes
Dana,resin,0.2,4,no
Dana,resin,0.1,4,no
Dana,resin,0.2,4,yes
Dana,resin,0.8,4,yes
Dana,resin,0.5,4,yes
Dana,resin,0.1,4,no
Dana,resin,0.3,4,no
Dana,resin,0.2,4,yes
Dana,resin,0.8,4,yes
Dana,resin,0.1,4,no
Dana,resin,0.1,4,no
Dana,resin,0.1,4,no
Dana,resin,0.1,4,no
Dana,resin,0.2,4,no
Dana,resin,0.3,4,no
Dana,resin,0.2,4,no
Dana,resin,0.8,4,yes
Dana,resin,0.3,4,yes
Dana,resin,0.3,4,yes
Dana,swell paper,0.5,4,yes
Dana,swell paper,0.1,4,no
Dana,swell paper,0.3,4,yes
Dana,swell paper,0.2,4,no
Dana,swell paper,0.3,4,no
Dana,swell paper,0.2,4,no
Dana,swell paper,0.8,4,yes
Dana,swell paper,0.1,4,no
Dana,swell paper,0.5,4,yes
Dana,swell paper,0.3,4,yes
Dana,swell paper,0.5,4,yes
Dana,swell paper,0.2,4,no
Dana,swell paper,0.5,4,yes
Dana,swell paper,0.1,4,no
Dana,swell paper,0.2,4,no
Dana,swell paper,0.8,4,yes
Dana,swell paper,0.8,4,yes
Dana,swell paper,0.3,4,yes
Dana,swell paper,0.3,4,yes
Dana,swell paper,0.1,4,no
Dana,swell paper,0.5,4,no
Dana,swell paper,0.8,4,yes
Dana,swell paper,0.2,4,no
Dana,swell paper,0.8,4,yes
Dana,swell paper,0.3,4,yes
Dana,swell paper,0.1,4,no
Dana,swell paper,0.1,4,yes
Dana,swell paper,0.2,4,no
Dana,swell paper,0.8,4,yes
Dana,swell paper,0.5,4,yes
Eli,resin,0.1,4,no
Eli,resin,0.2,4,no
Eli,resin,0.5,4,no
Eli,resin,0.8,4,no
Eli,resin,0.3,4,no
Eli,resin,0.5,4,no
Eli,resin,0.2,4,no
Eli,resin,0.2,4,no
Eli,resin,0.2,4,no
Eli,resin,0.3,4,no
Eli,resin,0.8,4,yes
Eli,resin,0.3,4,yes
Eli,resin,0.1,4,no
Eli,resin,0.8,4,yes
Eli,resin,0.3,4,no
Eli,resin,0.2,4,no
Eli,resin,0.5,4,yes
Eli,resin,0.1,4,no
Eli,resin,0.3,4,yes
Eli,resin,0.5,4,yes
Eli,resin,0.1,4,no
Eli,resin,0.1,4,no
Eli,resin,0.5,4,no
Eli,resin,0.2,4,no
Eli,resin,0.1,4,no
Eli,resin,0.5,4,no
Eli,resin,0.3,4,no
Eli,resin,0.8,4,yes
Eli,resin,0.8,4,no
Eli,resin,0.8,4,yes
Eli,swell paper,0.3,4,no
Eli,swell paper,0.1,4,no
Eli,swell paper,0.3,4,no
Eli,swell paper,0.3,4,yes
Eli,swell paper,0.3,4,no
Eli,swell paper,0.8,4,no
Eli,swell paper,0.3,4,no
Eli,swell paper,0.1,4,no
Eli,swell paper,0.8,4,no
Eli,swell paper,0.5,4,no
Eli,swell paper,0.2,4,no
Eli,swell paper,0.8,4,no
Eli,swell paper,0.2,4,no
Eli,swell paper,0.2,4,no
Eli,swell paper,0.1,4,no
Eli,swell paper,0.5,4,no
Eli,swell paper,0.3,4,no
Eli,swell paper,0.5,4,no
Eli,swell paper,0.8,4,no
Eli,swell paper,0.5,4,no
Eli,swell paper,0.2,4,no
Eli,swell paper,0.5,4,no
Eli,swell paper,0.5,4,no
Eli,swell paper,0.2,4,no
Eli,swell paper,0.1,4,no
Eli,swell paper,0.2,4,yes
Eli,swell paper,0.8,4,yes
Eli,swell paper,0.1,4,no
Eli,swell paper,0.1,4,yes
Eli,swell paper,0.8,4,no
Farah,resin,0.8,4,yes
Farah,resin,0.1,4,yes
Farah,resin,0.5,4,yes
Farah,resin,0.5,4,yes
Farah,resin,0.8,4,yes
Farah,resin,0.1,4,no
Farah,resin,0.5,4,yes
Farah,resin,0.8,4,yes
Farah,resin,0.1,4,no
Farah,resin,0.3,4,yes
Farah,resin,0.5,4,yes
Farah,resin,0.2,4,yes
Farah,resin,0.1,4,yes
Farah,resin,0.2,4,yes
Farah,resin,0.2,4,yes
Farah,resin,0.8,4,yes
Farah,resin,0.3,4,yes
Farah,resin,0.3,4,yes
Farah,resin,0.2,4,yes
Farah,resin,0.5,4,yes
Farah,resin,0.5,4,yes
Farah,resin,0.1,4,no
Farah,resin,0.3,4,yes
Farah,resin,0.8,4,yes
Farah,resin,0.8,4,yes
Farah,resin,0.3,4,yes
Farah,resin,0.3,4,yes
Farah,resin,0.1,4,no
Farah,resin,0.2,4,yes
Farah,resin,0.2,4,yes
Farah,swell paper,0.3,4,yes
Farah,swell paper,0.8,4,yes
Farah,swell paper,0.8,4,yes
Farah,swell paper,0.1,4,yes
Farah,swell paper,0.1,4,yes
Farah,swell paper,0.2,4,yes
Farah,swell paper,0.1,4,no
Farah,swell paper,0.2,4,yes
Farah,swell paper,0.3,4,yes
Farah,swell paper,0.2,4,yes
Farah,swell paper,0.5,4,yes
Farah,swell paper,0.8,4,yes
Farah,swell paper,0.3,4,yes
Farah,swell paper,0.5,4,no
Farah,swell paper,0.2,4,yes
Farah,swell paper,0.2,4,yes
Farah,swell paper,0.5,4,yes
Farah,swell paper,0.1,4,no
Farah,swell paper,0.1,4,yes
Farah,swell paper,0.3,4,yes
Farah,swell paper,0.5,4,yes
Farah,swell paper,0.8,4,yes
Farah,swell paper,0.5,4,yes
Farah,swell paper,0.3,4,yes
Farah,swell paper,0.2,4,yes
Farah,swell paper,0.3,4,yes
Farah,swell paper,0.8,4,yes
Farah,swell paper,0.5,4,yes
Farah,swell paper,0.1,4,yes
Farah,swell paper,0.8,4,yes
Gus,resin,0.3,4,yes
Gus,resin,0.8,4,yes
Gus,resin,0.3,4,yes
Gus,resin,0.1,4,no
Gus,resin,0.5,4,yes
Gus,resin,0.1,4,yes
Gus,resin,0.3,4,yes
Gus,resin,0.3,4,yes
Gus,resin,0.2,4,yes
Gus,resin,0.3,4,yes
Gus,resin,0.8,4,yes
Gus,resin,0.5,4,yes
Gus,resin,0.2,4,yes
Gus,resin,0.2,4,yes
Gus,resin,0.1,4,no
Gus,resin,0.3,4,yes
Gus,resin,0.8,4,yes
Gus,resin,0.1,4,no
Gus,resin,0.5,4,yes
Gus,resin,0.2,4,yes
Gus,resin,0.1,4,yes
Gus,resin,0.5,4,no
Gus,resin,0.1,4,yes
Gus,resin,0.5,4,yes
Gus,resin,0.8,4,yes
Gus,resin,0.8,4,yes
Gus,resin,0.8,4,yes
Gus,resin,0.2,4,yes
Gus,resin,0.5,4,yes
Gus,resin,0.2,4,yes
Gus,swell paper,0.1,4,yes
Gus,swell paper,0.1,4,yes
Gus,swell paper,0.5,4,yes
Gus,swell paper,0.3,4,yes
Gus,swell paper,0.1,4,yes
Gus,swell paper,0.3,4,yes
Gus,swell paper,0.2,4,yes
Gus,swell paper,0.2,4,yes
Gus,swell paper,0.8,4,yes
Gus,swell paper,0.8,4,yes
Gus,swell paper,0.2,4,yes
Gus,swell paper,0.5,4,yes
Gus,swell paper,0.5,4,yes
Gus,swell paper,0.2,4,yes
Gus,swell paper,0.3,4,yes
Gus,swell paper,0.1,4,no
Gus,swell paper,0.1,4,yes
Gus,swell paper,0.5,4,yes
Gus,swell paper,0.8,4,yes
Gus,swell paper,0.3,4,yes
Gus,swell paper,0.3,4,yes
Gus,swell paper,0.3,4,yes
Gus,swell paper,0.8,4,yes
Gus,swell paper,0.1,4,yes
Gus,swell paper,0.2,4,yes
Gus,swell paper,0.2,4,yes
Gus,swell paper,0.8,4,yes
Gus,swell paper,0.5,4,yes
Gus,swell paper,0.5,4,yes
Gus,swell paper,0.8,4,yes
