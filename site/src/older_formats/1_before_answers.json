{"festival":{"name":"Douro Lights Film Festival","host":{"name":"Porto","country":"Portugal"},"opens":20938,"closes":20946,"counting":{"private":false,"unfinished":true,"online":true}},"sections":[{"id":1,"name":"Main Competition","counting":{"private":false,"unfinished":false,"online":true},"conditions":[{"id":0,"rule":{"premiere":["world","anywhere"]}},{"id":1,"rule":{"at_least":60}},{"id":2,"rule":{"finished_since":2026}}]},{"id":2,"name":"Home Ground","counting":{"private":false,"unfinished":true,"online":true},"conditions":[{"id":0,"rule":{"made":"home"}},{"id":1,"rule":{"premiere":["country","anywhere"]}}]},{"id":3,"name":"Real Lives","counting":{"private":false,"unfinished":true,"online":true},"conditions":[{"id":0,"rule":{"form":"documentary"}},{"id":1,"rule":{"premiere":["world","home"]}},{"id":2,"rule":{"premiere":["country","abroad"]}}]},{"id":4,"name":"Short Cuts","counting":{"private":false,"unfinished":true,"online":false},"conditions":[{"id":0,"rule":{"at_most":30}},{"id":1,"rule":{"premiere":["country","anywhere"]}}]},{"id":5,"name":"Panorama","counting":{"private":false,"unfinished":true,"online":true},"conditions":[{"id":0,"rule":{"premiere":["city","anywhere"]}},{"id":1,"rule":{"at_least":60}}]}],"films":[{"id":1,"details":{"title":"The Salt Cartographer","director":"Inês Valadares","form":"fiction","countries":["Portugal","Cabo Verde"],"minutes":104,"year":2026},"proposed":20938,"screenings":[{"id":1,"event":"Cast and crew night","day":20838,"place":{"venue":{"city":{"name":"Lisbon","country":"Portugal"}}},"is_private":true,"is_unfinished":false},{"id":2,"event":"Harbour Days","day":20958,"place":{"venue":{"city":{"name":"Sydney","country":"Australia"}}},"is_private":false,"is_unfinished":false},{"id":3,"event":"Cinema release","day":21000,"place":{"venue":{"city":{"name":"Lisbon","country":"Portugal"}}},"is_private":false,"is_unfinished":false}]},{"id":2,"details":{"title":"Night Bus to Tromsø","director":"Sunniva Aarseth","form":"fiction","countries":["Norway"],"minutes":97,"year":2026},"proposed":20943,"screenings":[{"id":1,"event":"Buyers' preview","day":20864,"place":{"venue":{"city":{"name":"Berlin","country":"Germany"}}},"is_private":true,"is_unfinished":false},{"id":2,"event":"Nordic Frames","day":20941,"place":{"venue":{"city":{"name":"Aarhus","country":"Denmark"}}},"is_private":false,"is_unfinished":false},{"id":3,"event":"Tejo Open Air","day":20983,"place":{"venue":{"city":{"name":"Lisbon","country":"Portugal"}}},"is_private":false,"is_unfinished":false},{"id":4,"event":"Streaming release","day":21028,"place":{"online_except":[]},"is_private":false,"is_unfinished":false}]},{"id":3,"details":{"title":"A Grammar of Bees","director":"Neža Kovačič","form":"documentary","countries":["Slovenia","Italy"],"minutes":82,"year":2026},"proposed":20940,"screenings":[{"id":1,"event":"Adriatic Docs","day":20758,"place":{"venue":{"city":{"name":"Trieste","country":"Italy"}}},"is_private":false,"is_unfinished":false},{"id":2,"event":"Campus film club","place":{"venue":{"city":{"name":"Coimbra","country":"Portugal"}}},"is_private":false,"is_unfinished":false}]},{"id":4,"details":{"title":"Paper Herons","director":"Han Seo-yun","form":"animation","countries":["South Korea"],"minutes":14,"year":2026},"proposed":20939,"screenings":[{"id":1,"event":"Ink and Motion","day":20728,"place":{"venue":{"city":{"name":"Seoul","country":"South Korea"}}},"is_private":false,"is_unfinished":false},{"id":2,"event":"Director's channel","day":20818,"place":{"online_except":[]},"is_private":false,"is_unfinished":false}]},{"id":5,"details":{"title":"The Last Ferryman","director":"Duarte Quintela","form":"documentary","countries":["Portugal"],"minutes":76,"year":2026},"proposed":20942,"screenings":[{"id":1,"event":"Autumn Docs","day":20783,"place":{"venue":{"city":{"name":"Lisbon","country":"Portugal"}}},"is_private":false,"is_unfinished":false},{"id":2,"event":"Catch-up TV","day":20945,"place":{"online_in":[{"country":"Portugal"}]},"is_private":false,"is_unfinished":false}]},{"id":6,"details":{"title":"Marrow","director":"Ximena Robledo","form":"fiction","countries":["Mexico"],"minutes":118,"year":2026},"proposed":20944,"screenings":[{"id":1,"event":"Rough Cut Lab","day":20678,"place":{"venue":{"city":{"name":"Oaxaca","country":"Mexico"}}},"is_private":false,"is_unfinished":true}]},{"id":7,"details":{"title":"Low Tide Radio","director":"Orla Devaney","form":"fiction","countries":["Ireland"],"minutes":91,"year":2026},"proposed":20946,"screenings":[{"id":1,"event":"Atlantic Reels","day":20748,"place":{"venue":{"city":{"name":"Galway","country":"Ireland"}}},"is_private":false,"is_unfinished":false},{"id":2,"event":"Rental release","day":20848,"place":{"online_except":["Portugal","Spain"]},"is_private":false,"is_unfinished":false},{"id":3,"event":"Irish Film Week","day":20926,"place":{"venue":{"city":{"name":"Braga","country":"Portugal"}}},"is_private":false,"is_unfinished":false}]},{"id":8,"details":{"title":"Seven Winters","director":"Amadou Perrin","form":"fiction","countries":["France","Senegal"],"minutes":109,"year":2026},"proposed":20941,"screenings":[{"id":1,"event":"Cinema release","day":20698,"place":{"venue":{"city":{"name":"Paris","country":"France"}}},"is_private":false,"is_unfinished":false},{"id":2,"event":"French Cinema Days","day":20857,"place":{"venue":{"city":{"name":"Porto","country":"Portugal"}}},"is_private":false,"is_unfinished":false}]}]}