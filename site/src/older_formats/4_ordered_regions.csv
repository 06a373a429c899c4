Film,Proposed,Status,Eligible sections,Sections in doubt,World premiere,Latest day for World premiere,International premiere,Latest day for International premiere,Europe premiere,Latest day for Europe premiere,Portugal premiere,Latest day for Portugal premiere,Porto premiere,Latest day for Porto premiere
"The Salt Cartographer","2027-04-30","Eligible","Main Competition; Home Ground; Panorama","","Holds","2027-05-19","Doesn't apply","Doesn't apply","Holds","2027-06-30","Holds","2027-06-30","Holds","2027-06-30"
Paper Herons,2027-05-01,Eligible,Short Cuts,,Lost,2026-10-01,Lost,2026-12-30,Holds,No limit,Holds,No limit,Holds,No limit
A Grammar of Bees,2027-05-02,Needs review,Panorama,Real Lives,Lost,2026-10-31 at best,In doubt,Unknown,Lost,2026-10-31 at best,In doubt,Unknown,Holds,No limit
Seven Winters,2027-05-03,No section,,,Lost,2026-09-01,Lost,2027-02-07,Lost,2026-09-01,Lost,2027-02-07,Lost,2027-02-07
The Last Ferryman,2027-05-04,Eligible,Panorama,,Lost,2026-11-25,Doesn't apply,Doesn't apply,Lost,2026-11-25,Lost,2026-11-25,Holds,2027-05-06
Night Bus to Tromsø,2027-05-05,Eligible,Panorama,,Lost,2027-05-02,Lost,2027-05-02,Lost,2027-05-02,Holds,2027-06-13,Holds,2027-07-28
"Marrow","2027-05-06","Eligible","Main Competition; Panorama","","Lost","2026-08-12","Holds","No limit","Holds","No limit","Holds","No limit","Holds","No limit"
Low Tide Radio,2027-05-08,Eligible,Panorama,,Lost,2026-10-21,Lost,2027-01-29,Lost,2026-10-21,Lost,2027-04-17,Holds,No limit
