{"stet_version":2,"plan":{"stops":[[0,{"kind":"printer","name":"Quay Press","person":"Alec","phone":"07700 900114"}],[1,{"kind":"van","name":"Post van","person":"Morag","phone":"07700 900151"}],[2,{"kind":"porch","name":"Kirk porch","person":"Ishbel","phone":"07700 900188"}],[3,{"kind":"round","name":"High Crofts","person":"Ewan","phone":"07700 900225"}],[4,{"kind":"round","name":"Mill Glen","person":"Priya","phone":"07700 900262"}],[5,{"kind":"round","name":"West Sands","person":"Callum","phone":"07700 900299"}],[6,{"kind":"ferry","name":"Noon ferry","person":"Dougie","phone":"07700 900336"}],[7,{"kind":"volunteer","name":"Pier bike","person":"Finn","phone":"07700 900373"}],[8,{"kind":"round","name":"Little Orra","person":"Kirsty","phone":"07700 900410"}],[9,{"kind":"round","name":"The Light","person":"Tam","phone":"07700 900447"}],[10,{"kind":"porch","name":"Shop porch","person":"Nadia","phone":"07700 900484"}],[11,{"kind":"round","name":"Creel Row","person":"Jean","phone":"07700 900521"}],[12,{"kind":"round","name":"The Brae","person":"Sandy","phone":"07700 900558"}]],"links":[{"from":0,"to":1},{"from":1,"to":2},{"from":2,"to":3},{"from":2,"to":4},{"from":1,"to":5},{"from":0,"to":6},{"from":6,"to":7},{"from":7,"to":8},{"from":7,"to":9},{"from":0,"to":10},{"from":10,"to":11},{"from":10,"to":12}],"subscriptions":[{"reader":"Ailsa Baikie","round":3,"first":26,"last":61},{"reader":"Elspeth Gunn","round":3,"first":43,"last":54},{"reader":"Lachlan MacAskill","round":3,"first":41,"last":64},{"reader":"Sorley Sinclair","round":3,"first":40,"last":51},{"reader":"Dev Drever","round":3,"first":44,"last":79},{"reader":"Isla Kaur","round":3,"first":24,"last":59},{"reader":"Rhona Novak","round":3,"first":30,"last":53},{"reader":"Calum Beaton","round":3,"first":48,"last":83},{"reader":"Hamish Halcro","round":3,"first":50,"last":61},{"reader":"Nell Mowat","round":3,"first":23,"last":58},{"reader":"Angus Tulloch","round":3,"first":37,"last":60},{"reader":"Fergus Flett","round":3,"first":51,"last":74},{"reader":"Mairi Laurenson","round":3,"first":11,"last":46},{"reader":"Una Rendall","round":3,"first":25,"last":48},{"reader":"Effie Clouston","round":3,"first":44,"last":55},{"reader":"Jun Isbister","round":3,"first":37,"last":48},{"reader":"Rory Nicolson","round":3,"first":44,"last":79},{"reader":"Cora Baikie","round":3,"first":16,"last":51},{"reader":"Iona Gunn","round":3,"first":35,"last":58},{"reader":"Omar MacAskill","round":3,"first":46,"last":57},{"reader":"Bea Sinclair","round":3,"first":44,"last":55},{"reader":"Grace Drever","round":3,"first":36,"last":59},{"reader":"Murdo Kaur","round":3,"first":41,"last":64},{"reader":"Ailsa Novak","round":3,"first":45,"last":68},{"reader":"Elspeth Beaton","round":3,"first":28,"last":51},{"reader":"Lachlan Halcro","round":3,"first":41,"last":52},{"reader":"Sorley Mowat","round":3,"first":44,"last":67},{"reader":"Dev Tulloch","round":3,"first":26,"last":61},{"reader":"Isla Flett","round":3,"first":38,"last":49},{"reader":"Rhona Laurenson","round":3,"first":34,"last":57},{"reader":"Calum Rendall","round":3,"first":31,"last":54},{"reader":"Hamish Clouston","round":3,"first":35,"last":70},{"reader":"Nell Isbister","round":3,"first":52,"last":75},{"reader":"Angus Nicolson","round":3,"first":38,"last":49},{"reader":"Fergus Baikie","round":3,"first":35,"last":70},{"reader":"Mairi Gunn","round":3,"first":37,"last":48},{"reader":"Una MacAskill","round":3,"first":39,"last":50},{"reader":"Effie Sinclair","round":3,"first":40,"last":75},{"reader":"Jun Drever","round":3,"first":42,"last":65},{"reader":"Rory Kaur","round":3,"first":35,"last":70},{"reader":"Cora Novak","round":3,"first":46,"last":69},{"reader":"Iona Beaton","round":3,"first":35,"last":58},{"reader":"Omar Halcro","round":3,"first":36,"last":59},{"reader":"Bea Mowat","round":3,"first":30,"last":53},{"reader":"Grace Tulloch","round":4,"first":36,"last":47},{"reader":"Murdo Flett","round":4,"first":23,"last":46},{"reader":"Ailsa Laurenson","round":4,"first":41,"last":52},{"reader":"Elspeth Rendall","round":4,"first":31,"last":54},{"reader":"Lachlan Clouston","round":4,"first":46,"last":57},{"reader":"Sorley Isbister","round":4,"first":35,"last":46},{"reader":"Dev Nicolson","round":4,"first":34,"last":57},{"reader":"Isla Baikie","round":4,"first":36,"last":71},{"reader":"Rhona Gunn","round":4,"first":48,"last":71},{"reader":"Calum MacAskill","round":4,"first":36,"last":59},{"reader":"Hamish Sinclair","round":4,"first":52,"last":63},{"reader":"Nell Drever","round":4,"first":38,"last":61},{"reader":"Angus Kaur","round":4,"first":38,"last":73},{"reader":"Fergus Novak","round":4,"first":35,"last":46},{"reader":"Mairi Beaton","round":4,"first":51,"last":74},{"reader":"Una Halcro","round":4,"first":26,"last":61},{"reader":"Effie Mowat","round":4,"first":47,"last":58},{"reader":"Jun Tulloch","round":4,"first":27,"last":50},{"reader":"Rory Flett","round":4,"first":29,"last":64},{"reader":"Cora Laurenson","round":4,"first":36,"last":59},{"reader":"Iona Rendall","round":4,"first":48,"last":59},{"reader":"Omar Clouston","round":4,"first":36,"last":47},{"reader":"Bea Isbister","round":4,"first":13,"last":48},{"reader":"Grace Nicolson","round":4,"first":45,"last":56},{"reader":"Murdo Baikie","round":4,"first":44,"last":55},{"reader":"Ailsa Gunn","round":4,"first":25,"last":60},{"reader":"Elspeth MacAskill","round":4,"first":36,"last":59},{"reader":"Lachlan Sinclair","round":4,"first":38,"last":49},{"reader":"Sorley Drever","round":4,"first":52,"last":75},{"reader":"Dev Kaur","round":4,"first":52,"last":63},{"reader":"Isla Novak","round":4,"first":51,"last":86},{"reader":"Rhona Beaton","round":4,"first":40,"last":75},{"reader":"Calum Halcro","round":4,"first":43,"last":66},{"reader":"Hamish Mowat","round":4,"first":36,"last":47},{"reader":"Nell Tulloch","round":4,"first":43,"last":54},{"reader":"Angus Flett","round":4,"first":36,"last":71},{"reader":"Fergus Laurenson","round":4,"first":18,"last":53},{"reader":"Mairi Rendall","round":5,"first":42,"last":53},{"reader":"Una Clouston","round":5,"first":28,"last":51},{"reader":"Effie Isbister","round":5,"first":29,"last":52},{"reader":"Jun Nicolson","round":5,"first":28,"last":51},{"reader":"Rory Baikie","round":5,"first":41,"last":64},{"reader":"Cora Gunn","round":5,"first":42,"last":77},{"reader":"Iona MacAskill","round":5,"first":30,"last":53},{"reader":"Omar Sinclair","round":5,"first":26,"last":49},{"reader":"Bea Drever","round":5,"first":18,"last":53},{"reader":"Grace Kaur","round":5,"first":31,"last":54},{"reader":"Murdo Novak","round":5,"first":39,"last":62},{"reader":"Ailsa Beaton","round":5,"first":36,"last":47},{"reader":"Elspeth Halcro","round":5,"first":27,"last":50},{"reader":"Lachlan Mowat","round":5,"first":50,"last":61},{"reader":"Sorley Tulloch","round":5,"first":28,"last":51},{"reader":"Dev Flett","round":5,"first":38,"last":73},{"reader":"Isla Laurenson","round":5,"first":36,"last":71},{"reader":"Rhona Rendall","round":5,"first":35,"last":58},{"reader":"Calum Clouston","round":5,"first":34,"last":57},{"reader":"Hamish Isbister","round":5,"first":42,"last":53},{"reader":"Nell Nicolson","round":5,"first":42,"last":53},{"reader":"Angus Baikie","round":5,"first":48,"last":71},{"reader":"Fergus Gunn","round":5,"first":43,"last":78},{"reader":"Mairi MacAskill","round":5,"first":51,"last":86},{"reader":"Una Sinclair","round":5,"first":36,"last":71},{"reader":"Effie Drever","round":5,"first":51,"last":74},{"reader":"Jun Kaur","round":5,"first":42,"last":53},{"reader":"Rory Novak","round":5,"first":22,"last":57},{"reader":"Cora Beaton","round":5,"first":40,"last":63},{"reader":"Iona Halcro","round":5,"first":38,"last":49},{"reader":"Omar Mowat","round":5,"first":36,"last":59},{"reader":"Bea Tulloch","round":5,"first":45,"last":56},{"reader":"Grace Flett","round":5,"first":45,"last":68},{"reader":"Murdo Laurenson","round":5,"first":29,"last":52},{"reader":"Ailsa Rendall","round":5,"first":23,"last":46},{"reader":"Elspeth Clouston","round":5,"first":42,"last":77},{"reader":"Lachlan Isbister","round":5,"first":35,"last":46},{"reader":"Sorley Nicolson","round":5,"first":36,"last":47},{"reader":"Dev Baikie","round":5,"first":27,"last":50},{"reader":"Isla Gunn","round":5,"first":52,"last":87},{"reader":"Rhona MacAskill","round":5,"first":35,"last":46},{"reader":"Calum Sinclair","round":5,"first":43,"last":54},{"reader":"Hamish Drever","round":5,"first":48,"last":71},{"reader":"Nell Kaur","round":5,"first":49,"last":72},{"reader":"Angus Novak","round":5,"first":43,"last":66},{"reader":"Fergus Beaton","round":5,"first":22,"last":57},{"reader":"Mairi Halcro","round":5,"first":49,"last":84},{"reader":"Una Mowat","round":5,"first":45,"last":68},{"reader":"Effie Tulloch","round":5,"first":40,"last":63},{"reader":"Jun Flett","round":5,"first":49,"last":60},{"reader":"Rory Laurenson","round":5,"first":41,"last":52},{"reader":"Cora Rendall","round":5,"first":52,"last":87},{"reader":"Iona Clouston","round":5,"first":42,"last":77},{"reader":"Omar Isbister","round":5,"first":21,"last":56},{"reader":"Bea Nicolson","round":5,"first":11,"last":46},{"reader":"Grace Baikie","round":5,"first":49,"last":60},{"reader":"Murdo Gunn","round":5,"first":47,"last":58},{"reader":"Ailsa MacAskill","round":5,"first":38,"last":61},{"reader":"Elspeth Sinclair","round":5,"first":45,"last":68},{"reader":"Lachlan Drever","round":5,"first":36,"last":71},{"reader":"Sorley Kaur","round":5,"first":23,"last":58},{"reader":"Dev Novak","round":5,"first":34,"last":69},{"reader":"Isla Beaton","round":5,"first":37,"last":48},{"reader":"Rhona Halcro","round":8,"first":27,"last":62},{"reader":"Calum Mowat","round":8,"first":24,"last":47},{"reader":"Hamish Tulloch","round":8,"first":46,"last":69},{"reader":"Nell Flett","round":8,"first":34,"last":57},{"reader":"Angus Laurenson","round":8,"first":17,"last":52},{"reader":"Fergus Rendall","round":8,"first":31,"last":66},{"reader":"Mairi Clouston","round":8,"first":39,"last":50},{"reader":"Una Isbister","round":8,"first":12,"last":47},{"reader":"Effie Nicolson","round":8,"first":35,"last":58},{"reader":"Jun Baikie","round":8,"first":44,"last":55},{"reader":"Rory Gunn","round":8,"first":50,"last":61},{"reader":"Cora MacAskill","round":8,"first":24,"last":59},{"reader":"Iona Sinclair","round":8,"first":19,"last":54},{"reader":"Omar Drever","round":8,"first":45,"last":56},{"reader":"Bea Kaur","round":8,"first":33,"last":56},{"reader":"Grace Novak","round":8,"first":44,"last":55},{"reader":"Murdo Beaton","round":8,"first":30,"last":53},{"reader":"Ailsa Halcro","round":8,"first":14,"last":49},{"reader":"Elspeth Mowat","round":8,"first":42,"last":53},{"reader":"Lachlan Tulloch","round":8,"first":36,"last":47},{"reader":"Sorley Flett","round":8,"first":32,"last":67},{"reader":"Dev Laurenson","round":8,"first":49,"last":60},{"reader":"Isla Rendall","round":8,"first":11,"last":46},{"reader":"Rhona Clouston","round":8,"first":16,"last":51},{"reader":"Calum Isbister","round":8,"first":13,"last":48},{"reader":"Hamish Nicolson","round":8,"first":45,"last":68},{"reader":"Nell Baikie","round":8,"first":21,"last":56},{"reader":"Angus Gunn","round":8,"first":36,"last":47},{"reader":"Fergus MacAskill","round":8,"first":46,"last":81},{"reader":"Mairi Sinclair","round":8,"first":49,"last":84},{"reader":"Una Drever","round":8,"first":40,"last":51},{"reader":"Effie Kaur","round":8,"first":31,"last":66},{"reader":"Jun Novak","round":8,"first":51,"last":74},{"reader":"Rory Beaton","round":8,"first":29,"last":52},{"reader":"Cora Halcro","round":8,"first":25,"last":48},{"reader":"Iona Mowat","round":8,"first":42,"last":53},{"reader":"Omar Tulloch","round":8,"first":19,"last":54},{"reader":"Bea Flett","round":8,"first":45,"last":80},{"reader":"Grace Laurenson","round":8,"first":49,"last":60},{"reader":"Murdo Rendall","round":8,"first":35,"last":58},{"reader":"Ailsa Clouston","round":8,"first":27,"last":62},{"reader":"Elspeth Isbister","round":9,"first":48,"last":59},{"reader":"Lachlan Nicolson","round":9,"first":39,"last":50},{"reader":"Sorley Baikie","round":9,"first":21,"last":56},{"reader":"Dev Gunn","round":9,"first":31,"last":66},{"reader":"Isla MacAskill","round":9,"first":44,"last":55},{"reader":"Rhona Sinclair","round":9,"first":11,"last":46},{"reader":"Calum Drever","round":9,"first":39,"last":50},{"reader":"Hamish Kaur","round":9,"first":13,"last":48},{"reader":"Nell Novak","round":9,"first":45,"last":56},{"reader":"Angus Beaton","round":9,"first":17,"last":52},{"reader":"Fergus Halcro","round":9,"first":31,"last":66},{"reader":"Mairi Mowat","round":11,"first":51,"last":62},{"reader":"Una Tulloch","round":11,"first":45,"last":56},{"reader":"Effie Flett","round":11,"first":47,"last":58},{"reader":"Jun Laurenson","round":11,"first":23,"last":46},{"reader":"Rory Rendall","round":11,"first":46,"last":69},{"reader":"Cora Clouston","round":11,"first":46,"last":57},{"reader":"Iona Isbister","round":11,"first":49,"last":84},{"reader":"Omar Nicolson","round":11,"first":27,"last":50},{"reader":"Bea Baikie","round":11,"first":51,"last":62},{"reader":"Grace Gunn","round":11,"first":35,"last":46},{"reader":"Murdo MacAskill","round":11,"first":42,"last":53},{"reader":"Ailsa Sinclair","round":11,"first":35,"last":46},{"reader":"Elspeth Drever","round":11,"first":41,"last":76},{"reader":"Lachlan Kaur","round":11,"first":48,"last":59},{"reader":"Sorley Novak","round":11,"first":22,"last":57},{"reader":"Dev Beaton","round":11,"first":18,"last":53},{"reader":"Isla Halcro","round":11,"first":43,"last":78},{"reader":"Rhona Mowat","round":11,"first":52,"last":63},{"reader":"Calum Tulloch","round":11,"first":36,"last":47},{"reader":"Hamish Flett","round":11,"first":33,"last":56},{"reader":"Nell Laurenson","round":11,"first":29,"last":52},{"reader":"Angus Rendall","round":11,"first":45,"last":68},{"reader":"Fergus Clouston","round":11,"first":28,"last":63},{"reader":"Mairi Isbister","round":11,"first":31,"last":54},{"reader":"Una Nicolson","round":11,"first":45,"last":80},{"reader":"Effie Baikie","round":11,"first":32,"last":55},{"reader":"Jun Gunn","round":11,"first":30,"last":65},{"reader":"Rory MacAskill","round":11,"first":34,"last":57},{"reader":"Cora Sinclair","round":11,"first":32,"last":55},{"reader":"Iona Drever","round":11,"first":52,"last":63},{"reader":"Omar Kaur","round":11,"first":39,"last":74},{"reader":"Bea Novak","round":11,"first":43,"last":54},{"reader":"Grace Beaton","round":11,"first":43,"last":54},{"reader":"Murdo Halcro","round":11,"first":26,"last":49},{"reader":"Ailsa Mowat","round":11,"first":33,"last":56},{"reader":"Elspeth Tulloch","round":11,"first":27,"last":62},{"reader":"Lachlan Flett","round":11,"first":40,"last":63},{"reader":"Sorley Laurenson","round":11,"first":44,"last":55},{"reader":"Dev Rendall","round":11,"first":49,"last":60},{"reader":"Isla Clouston","round":11,"first":31,"last":54},{"reader":"Rhona Isbister","round":11,"first":36,"last":47},{"reader":"Calum Nicolson","round":11,"first":50,"last":61},{"reader":"Hamish Baikie","round":11,"first":32,"last":55},{"reader":"Nell Gunn","round":11,"first":49,"last":60},{"reader":"Angus MacAskill","round":11,"first":50,"last":73},{"reader":"Fergus Sinclair","round":11,"first":49,"last":84},{"reader":"Mairi Drever","round":11,"first":38,"last":73},{"reader":"Una Kaur","round":11,"first":28,"last":63},{"reader":"Effie Novak","round":11,"first":21,"last":56},{"reader":"Jun Beaton","round":11,"first":28,"last":63},{"reader":"Rory Halcro","round":11,"first":13,"last":48},{"reader":"Cora Mowat","round":11,"first":31,"last":54},{"reader":"Iona Tulloch","round":11,"first":25,"last":48},{"reader":"Omar Flett","round":11,"first":40,"last":51},{"reader":"Bea Laurenson","round":11,"first":32,"last":55},{"reader":"Grace Rendall","round":11,"first":37,"last":48},{"reader":"Murdo Clouston","round":11,"first":38,"last":61},{"reader":"Ailsa Isbister","round":11,"first":47,"last":70},{"reader":"Elspeth Nicolson","round":11,"first":43,"last":66},{"reader":"Lachlan Baikie","round":11,"first":36,"last":47},{"reader":"Sorley Gunn","round":11,"first":11,"last":46},{"reader":"Dev MacAskill","round":11,"first":49,"last":72},{"reader":"Isla Sinclair","round":11,"first":37,"last":60},{"reader":"Rhona Drever","round":11,"first":24,"last":47},{"reader":"Calum Kaur","round":11,"first":47,"last":82},{"reader":"Hamish Novak","round":11,"first":38,"last":49},{"reader":"Nell Beaton","round":11,"first":46,"last":69},{"reader":"Angus Halcro","round":11,"first":27,"last":50},{"reader":"Fergus Mowat","round":11,"first":24,"last":59},{"reader":"Mairi Tulloch","round":11,"first":11,"last":46},{"reader":"Una Flett","round":11,"first":50,"last":73},{"reader":"Effie Laurenson","round":11,"first":38,"last":61},{"reader":"Jun Rendall","round":11,"first":44,"last":55},{"reader":"Rory Clouston","round":11,"first":42,"last":53},{"reader":"Cora Isbister","round":11,"first":50,"last":61},{"reader":"Iona Nicolson","round":11,"first":51,"last":74},{"reader":"Omar Baikie","round":11,"first":38,"last":49},{"reader":"Bea Gunn","round":11,"first":49,"last":60},{"reader":"Grace MacAskill","round":11,"first":45,"last":56},{"reader":"Murdo Sinclair","round":11,"first":41,"last":52},{"reader":"Ailsa Drever","round":11,"first":47,"last":70},{"reader":"Elspeth Kaur","round":11,"first":25,"last":60},{"reader":"Lachlan Novak","round":11,"first":39,"last":62},{"reader":"Sorley Beaton","round":11,"first":40,"last":75},{"reader":"Dev Halcro","round":11,"first":37,"last":72},{"reader":"Isla Mowat","round":11,"first":37,"last":48},{"reader":"Rhona Tulloch","round":11,"first":41,"last":76},{"reader":"Calum Flett","round":11,"first":31,"last":66},{"reader":"Hamish Laurenson","round":12,"first":38,"last":49},{"reader":"Nell Rendall","round":12,"first":13,"last":48},{"reader":"Angus Clouston","round":12,"first":48,"last":59},{"reader":"Fergus Isbister","round":12,"first":18,"last":53},{"reader":"Mairi Nicolson","round":12,"first":32,"last":55},{"reader":"Una Baikie","round":12,"first":46,"last":81},{"reader":"Effie Gunn","round":12,"first":49,"last":84},{"reader":"Jun MacAskill","round":12,"first":43,"last":66},{"reader":"Rory Sinclair","round":12,"first":46,"last":81},{"reader":"Cora Drever","round":12,"first":47,"last":58},{"reader":"Iona Kaur","round":12,"first":32,"last":55},{"reader":"Omar Novak","round":12,"first":52,"last":75},{"reader":"Bea Beaton","round":12,"first":40,"last":51},{"reader":"Grace Halcro","round":12,"first":16,"last":51},{"reader":"Murdo Mowat","round":12,"first":48,"last":83},{"reader":"Ailsa Tulloch","round":12,"first":15,"last":50},{"reader":"Elspeth Flett","round":12,"first":23,"last":46},{"reader":"Lachlan Laurenson","round":12,"first":48,"last":59},{"reader":"Sorley Rendall","round":12,"first":34,"last":69},{"reader":"Dev Clouston","round":12,"first":37,"last":48},{"reader":"Isla Isbister","round":12,"first":21,"last":56},{"reader":"Rhona Nicolson","round":12,"first":41,"last":64},{"reader":"Calum Baikie","round":12,"first":49,"last":60},{"reader":"Hamish Gunn","round":12,"first":40,"last":75},{"reader":"Nell MacAskill","round":12,"first":47,"last":58},{"reader":"Angus Sinclair","round":12,"first":40,"last":75},{"reader":"Fergus Drever","round":12,"first":52,"last":63},{"reader":"Mairi Kaur","round":12,"first":40,"last":51},{"reader":"Una Novak","round":12,"first":36,"last":59},{"reader":"Effie Beaton","round":12,"first":39,"last":50},{"reader":"Jun Halcro","round":12,"first":38,"last":49},{"reader":"Rory Mowat","round":12,"first":44,"last":55},{"reader":"Cora Tulloch","round":12,"first":43,"last":66},{"reader":"Iona Flett","round":12,"first":32,"last":67},{"reader":"Omar Laurenson","round":12,"first":45,"last":68},{"reader":"Bea Rendall","round":12,"first":38,"last":61},{"reader":"Grace Clouston","round":12,"first":37,"last":60},{"reader":"Murdo Isbister","round":12,"first":23,"last":46},{"reader":"Ailsa Nicolson","round":12,"first":19,"last":54},{"reader":"Elspeth Baikie","round":12,"first":45,"last":80},{"reader":"Lachlan Gunn","round":12,"first":45,"last":56},{"reader":"Sorley MacAskill","round":12,"first":49,"last":84},{"reader":"Dev Sinclair","round":12,"first":27,"last":50},{"reader":"Isla Drever","round":12,"first":20,"last":55},{"reader":"Rhona Kaur","round":12,"first":38,"last":73},{"reader":"Calum Novak","round":12,"first":44,"last":55},{"reader":"Hamish Beaton","round":12,"first":24,"last":47},{"reader":"Nell Halcro","round":12,"first":15,"last":50},{"reader":"Angus Mowat","round":12,"first":52,"last":63},{"reader":"Fergus Tulloch","round":12,"first":40,"last":51},{"reader":"Mairi Flett","round":12,"first":52,"last":63},{"reader":"Una Laurenson","round":12,"first":17,"last":52},{"reader":"Effie Rendall","round":12,"first":50,"last":73},{"reader":"Jun Clouston","round":12,"first":51,"last":74},{"reader":"Rory Isbister","round":12,"first":51,"last":86},{"reader":"Cora Nicolson","round":12,"first":49,"last":60},{"reader":"Iona Baikie","round":12,"first":40,"last":63},{"reader":"Omar Gunn","round":12,"first":20,"last":55}],"one_offs":[{"number":1,"issue":49,"change":"absence","stop":1,"helper":10},{"number":2,"issue":50,"change":"absence","stop":1,"helper":10}]},"log":{"starting":[[0,{"duties":{"drops":[{"from":{"id":0,"person":"Alec"},"to":{"id":1,"person":"Morag"},"load":{"copies":113,"slips":5}},{"from":{"id":0,"person":"Alec"},"to":{"id":6,"person":"Dougie"},"load":{"copies":41,"slips":1}},{"from":{"id":0,"person":"Alec"},"to":{"id":10,"person":"Nadia"},"load":{"copies":112,"slips":5}}],"is_stranded":false},"stop":{"kind":"printer","name":"Quay Press","person":"Alec","phone":"07700 900114"},"names":[[1,"Post van"],[6,"Noon ferry"],[10,"Shop porch"]]}],[1,{"duties":{"pickup":{"from":{"id":0,"person":"Alec"},"to":{"id":1,"person":"Morag"},"load":{"copies":113,"slips":5}},"drops":[{"from":{"id":1,"person":"Morag"},"to":{"id":2,"person":"Ishbel"},"load":{"copies":62,"slips":3}},{"from":{"id":1,"person":"Morag"},"to":{"id":5,"person":"Callum"},"load":{"copies":51,"slips":2}}],"is_stranded":false},"stop":{"kind":"van","name":"Post van","person":"Morag","phone":"07700 900151"},"names":[[2,"Kirk porch"],[5,"West Sands"],[0,"Quay Press"]]}],[2,{"duties":{"pickup":{"from":{"id":1,"person":"Morag"},"to":{"id":2,"person":"Ishbel"},"load":{"copies":62,"slips":3}},"drops":[{"from":{"id":2,"person":"Ishbel"},"to":{"id":3,"person":"Ewan"},"load":{"copies":37,"slips":2}},{"from":{"id":2,"person":"Ishbel"},"to":{"id":4,"person":"Priya"},"load":{"copies":25,"slips":1}}],"is_stranded":false},"stop":{"kind":"porch","name":"Kirk porch","person":"Ishbel","phone":"07700 900188"},"names":[[3,"High Crofts"],[4,"Mill Glen"],[1,"Post van"]]}],[3,{"duties":{"pickup":{"from":{"id":2,"person":"Ishbel"},"to":{"id":3,"person":"Ewan"},"load":{"copies":37,"slips":2}},"drops":[],"is_stranded":false},"stop":{"kind":"round","name":"High Crofts","person":"Ewan","phone":"07700 900225"},"names":[[2,"Kirk porch"]]}],[4,{"duties":{"pickup":{"from":{"id":2,"person":"Ishbel"},"to":{"id":4,"person":"Priya"},"load":{"copies":25,"slips":1}},"drops":[],"is_stranded":false},"stop":{"kind":"round","name":"Mill Glen","person":"Priya","phone":"07700 900262"},"names":[[2,"Kirk porch"]]}],[5,{"duties":{"pickup":{"from":{"id":1,"person":"Morag"},"to":{"id":5,"person":"Callum"},"load":{"copies":51,"slips":2}},"drops":[],"is_stranded":false},"stop":{"kind":"round","name":"West Sands","person":"Callum","phone":"07700 900299"},"names":[[1,"Post van"]]}],[6,{"duties":{"pickup":{"from":{"id":0,"person":"Alec"},"to":{"id":6,"person":"Dougie"},"load":{"copies":41,"slips":1}},"drops":[{"from":{"id":6,"person":"Dougie"},"to":{"id":7,"person":"Finn"},"load":{"copies":41,"slips":1}}],"is_stranded":false},"stop":{"kind":"ferry","name":"Noon ferry","person":"Dougie","phone":"07700 900336"},"names":[[7,"Pier bike"],[0,"Quay Press"]]}],[7,{"duties":{"pickup":{"from":{"id":6,"person":"Dougie"},"to":{"id":7,"person":"Finn"},"load":{"copies":41,"slips":1}},"drops":[{"from":{"id":7,"person":"Finn"},"to":{"id":8,"person":"Kirsty"},"load":{"copies":32,"slips":1}},{"from":{"id":7,"person":"Finn"},"to":{"id":9,"person":"Tam"},"load":{"copies":9,"slips":0}}],"is_stranded":false},"stop":{"kind":"volunteer","name":"Pier bike","person":"Finn","phone":"07700 900373"},"names":[[8,"Little Orra"],[9,"The Light"],[6,"Noon ferry"]]}],[8,{"duties":{"pickup":{"from":{"id":7,"person":"Finn"},"to":{"id":8,"person":"Kirsty"},"load":{"copies":32,"slips":1}},"drops":[],"is_stranded":false},"stop":{"kind":"round","name":"Little Orra","person":"Kirsty","phone":"07700 900410"},"names":[[7,"Pier bike"]]}],[9,{"duties":{"pickup":{"from":{"id":7,"person":"Finn"},"to":{"id":9,"person":"Tam"},"load":{"copies":9,"slips":0}},"drops":[],"is_stranded":false},"stop":{"kind":"round","name":"The Light","person":"Tam","phone":"07700 900447"},"names":[[7,"Pier bike"]]}],[10,{"duties":{"pickup":{"from":{"id":0,"person":"Alec"},"to":{"id":10,"person":"Nadia"},"load":{"copies":112,"slips":5}},"drops":[{"from":{"id":10,"person":"Nadia"},"to":{"id":11,"person":"Jean"},"load":{"copies":66,"slips":3}},{"from":{"id":10,"person":"Nadia"},"to":{"id":12,"person":"Sandy"},"load":{"copies":46,"slips":2}}],"is_stranded":false},"stop":{"kind":"porch","name":"Shop porch","person":"Nadia","phone":"07700 900484"},"names":[[11,"Creel Row"],[12,"The Brae"],[0,"Quay Press"]]}],[11,{"duties":{"pickup":{"from":{"id":10,"person":"Nadia"},"to":{"id":11,"person":"Jean"},"load":{"copies":66,"slips":3}},"drops":[],"is_stranded":false},"stop":{"kind":"round","name":"Creel Row","person":"Jean","phone":"07700 900521"},"names":[[10,"Shop porch"]]}],[12,{"duties":{"pickup":{"from":{"id":10,"person":"Nadia"},"to":{"id":12,"person":"Sandy"},"load":{"copies":46,"slips":2}},"drops":[],"is_stranded":false},"stop":{"kind":"round","name":"The Brae","person":"Sandy","phone":"07700 900558"},"names":[[10,"Shop porch"]]}]],"briefings":[[0,[[49,{"duties":{"drops":[{"from":{"id":0,"person":"Alec"},"to":{"id":6,"person":"Dougie"},"load":{"copies":41,"slips":1}},{"from":{"id":0,"person":"Alec"},"to":{"id":10,"person":"Nadia"},"load":{"copies":225,"slips":10}}],"is_stranded":false},"stop":{"kind":"printer","name":"Quay Press","person":"Alec","phone":"07700 900114"},"names":[[6,"Noon ferry"],[10,"Shop porch"]]}]]]],"phones":[[{"id":0,"person":"Alec"},"07700 900114"],[{"id":1,"person":"Morag"},"07700 900151"],[{"id":2,"person":"Ishbel"},"07700 900188"],[{"id":3,"person":"Ewan"},"07700 900225"],[{"id":4,"person":"Priya"},"07700 900262"],[{"id":5,"person":"Callum"},"07700 900299"],[{"id":6,"person":"Dougie"},"07700 900336"],[{"id":7,"person":"Finn"},"07700 900373"],[{"id":8,"person":"Kirsty"},"07700 900410"],[{"id":9,"person":"Tam"},"07700 900447"],[{"id":10,"person":"Nadia"},"07700 900484"],[{"id":11,"person":"Jean"},"07700 900521"],[{"id":12,"person":"Sandy"},"07700 900558"]],"people":[[{"id":0,"person":"Alec"},"Alec"],[{"id":1,"person":"Morag"},"Morag"],[{"id":2,"person":"Ishbel"},"Ishbel"],[{"id":3,"person":"Ewan"},"Ewan"],[{"id":4,"person":"Priya"},"Priya"],[{"id":5,"person":"Callum"},"Callum"],[{"id":6,"person":"Dougie"},"Dougie"],[{"id":7,"person":"Finn"},"Finn"],[{"id":8,"person":"Kirsty"},"Kirsty"],[{"id":9,"person":"Tam"},"Tam"],[{"id":10,"person":"Nadia"},"Nadia"],[{"id":11,"person":"Jean"},"Jean"],[{"id":12,"person":"Sandy"},"Sandy"]]},"next_id":13,"recent":{"back":[{"map":{"stops":[[0,{"kind":"printer","name":"Quay Press","person":"Alec","phone":"07700 900114"}],[1,{"kind":"van","name":"Post van","person":"Morag","phone":"07700 900151"}],[2,{"kind":"porch","name":"Kirk porch","person":"Ishbel","phone":"07700 900188"}],[3,{"kind":"round","name":"High Crofts","person":"Ewan","phone":"07700 900225"}],[4,{"kind":"round","name":"Mill Glen","person":"Priya","phone":"07700 900262"}],[5,{"kind":"round","name":"West Sands","person":"Callum","phone":"07700 900299"}],[6,{"kind":"ferry","name":"Noon ferry","person":"Dougie","phone":"07700 900336"}],[7,{"kind":"volunteer","name":"Pier bike","person":"Finn","phone":"07700 900373"}],[8,{"kind":"round","name":"Little Orra","person":"Kirsty","phone":"07700 900410"}],[9,{"kind":"round","name":"The Light","person":"Tam","phone":"07700 900447"}],[10,{"kind":"porch","name":"Shop porch","person":"Nadia","phone":"07700 900484"}],[11,{"kind":"round","name":"Creel Row","person":"Jean","phone":"07700 900521"}],[12,{"kind":"round","name":"The Brae","person":"Sandy","phone":"07700 900558"}]],"links":[{"from":0,"to":1},{"from":1,"to":2},{"from":2,"to":3},{"from":2,"to":4},{"from":1,"to":5},{"from":0,"to":6},{"from":6,"to":7},{"from":7,"to":8},{"from":7,"to":9},{"from":0,"to":10},{"from":10,"to":11},{"from":10,"to":12}],"subscriptions":[],"one_offs":[]},"splice":{"head":342,"middle":[],"tail":0}}],"forward":[]},"changed_at":1799428102819}
