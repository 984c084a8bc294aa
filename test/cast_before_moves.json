{"plan":{"bottles":5,"reserve":2,"band":2.000,"settling_time":30.000,"requests":[{"feature":{"fixed":80},"wanted":1},{"feature":{"fixed":50},"wanted":1},{"feature":{"fixed":20},"wanted":1}]},"profile":{"bins":[{"depth":3,"sums":[{"total":100000,"count":1},{"total":350000,"count":1},{"total":2000000,"count":1}]},{"depth":4,"sums":[{"total":100000,"count":1},{"total":350000,"count":1},{"total":2000000,"count":1}]},{"depth":5,"sums":[{"total":100000,"count":1},{"total":350000,"count":1},{"total":2000000,"count":1}]},{"depth":6,"sums":[{"total":100000,"count":1},{"total":350000,"count":1},{"total":2000000,"count":1}]},{"depth":7,"sums":[{"total":100000,"count":1},{"total":350000,"count":1},{"total":2000000,"count":1}]},{"depth":8,"sums":[{"total":100000,"count":1},{"total":350000,"count":1},{"total":2000000,"count":1}]},{"depth":9,"sums":[{"total":100000,"count":1},{"total":350000,"count":1},{"total":2000000,"count":1}]},{"depth":10,"sums":[{"total":100000,"count":1},{"total":350000,"count":1},{"total":2000000,"count":1}]},{"depth":11,"sums":[{"total":100000,"count":1},{"total":350000,"count":1},{"total":2000000,"count":1}]},{"depth":12,"sums":[{"total":100000,"count":1},{"total":350000,"count":1},{"total":2000000,"count":1}]},{"depth":13,"sums":[{"total":100000,"count":1},{"total":350000,"count":1},{"total":2000000,"count":1}]},{"depth":14,"sums":[{"total":100000,"count":1},{"total":350000,"count":1},{"total":2000000,"count":1}]},{"depth":15,"sums":[{"total":100000,"count":1},{"total":350000,"count":1},{"total":2000000,"count":1}]},{"depth":16,"sums":[{"total":100000,"count":1},{"total":350000,"count":1},{"total":2000000,"count":1}]},{"depth":17,"sums":[{"total":100000,"count":1},{"total":350000,"count":1},{"total":2000000,"count":1}]},{"depth":18,"sums":[{"total":100000,"count":1},{"total":350000,"count":1},{"total":2000000,"count":1}]},{"depth":19,"sums":[{"total":100000,"count":1},{"total":350000,"count":1},{"total":2000000,"count":1}]},{"depth":20,"sums":[{"total":100000,"count":1},{"total":350000,"count":1},{"total":2000000,"count":1}]},{"depth":21,"sums":[{"total":100000,"count":1},{"total":350000,"count":1},{"total":2000000,"count":1}]},{"depth":22,"sums":[{"total":100000,"count":1},{"total":350000,"count":1},{"total":2000000,"count":1}]},{"depth":23,"sums":[{"total":100000,"count":1},{"total":350000,"count":1},{"total":2000000,"count":1}]},{"depth":24,"sums":[{"total":100000,"count":1},{"total":350000,"count":1},{"total":2000000,"count":1}]},{"depth":25,"sums":[{"total":100000,"count":1},{"total":350000,"count":1},{"total":2000000,"count":1}]},{"depth":26,"sums":[{"total":100000,"count":1},{"total":350000,"count":1},{"total":2000000,"count":1}]},{"depth":27,"sums":[{"total":100000,"count":1},{"total":350000,"count":1},{"total":2000000,"count":1}]},{"depth":28,"sums":[{"total":100000,"count":1},{"total":350000,"count":1},{"total":2000000,"count":1}]},{"depth":29,"sums":[{"total":100000,"count":1},{"total":350000,"count":1},{"total":2000000,"count":1}]},{"depth":30,"sums":[{"total":100000,"count":1},{"total":350000,"count":1},{"total":2000000,"count":1}]},{"depth":31,"sums":[{"total":100000,"count":1},{"total":350000,"count":1},{"total":2000000,"count":1}]},{"depth":32,"sums":[{"total":100000,"count":1},{"total":350000,"count":1},{"total":2000000,"count":1}]},{"depth":33,"sums":[{"total":100000,"count":1},{"total":350000,"count":1},{"total":2000000,"count":1}]},{"depth":34,"sums":[{"total":100000,"count":1},{"total":350000,"count":1},{"total":2000000,"count":1}]},{"depth":35,"sums":[{"total":100000,"count":1},{"total":350000,"count":1},{"total":2000000,"count":1}]},{"depth":36,"sums":[{"total":100000,"count":1},{"total":350000,"count":1},{"total":2000000,"count":1}]},{"depth":37,"sums":[{"total":100000,"count":1},{"total":350000,"count":1},{"total":2000000,"count":1}]},{"depth":38,"sums":[{"total":100000,"count":1},{"total":350000,"count":1},{"total":2000000,"count":1}]},{"depth":39,"sums":[{"total":100000,"count":1},{"total":350000,"count":1},{"total":2000000,"count":1}]},{"depth":40,"sums":[{"total":100000,"count":1},{"total":350000,"count":1},{"total":2000000,"count":1}]},{"depth":41,"sums":[{"total":100000,"count":1},{"total":350000,"count":1},{"total":2000000,"count":1}]},{"depth":42,"sums":[{"total":100000,"count":1},{"total":350000,"count":1},{"total":2000000,"count":1}]},{"depth":43,"sums":[{"total":100000,"count":1},{"total":350000,"count":1},{"total":2000000,"count":1}]},{"depth":44,"sums":[{"total":100000,"count":1},{"total":350000,"count":1},{"total":2000000,"count":1}]},{"depth":45,"sums":[{"total":100000,"count":1},{"total":350000,"count":1},{"total":2000000,"count":1}]},{"depth":46,"sums":[{"total":100000,"count":1},{"total":350000,"count":1},{"total":2000000,"count":1}]},{"depth":47,"sums":[{"total":100000,"count":1},{"total":350000,"count":1},{"total":2000000,"count":1}]},{"depth":48,"sums":[{"total":100000,"count":1},{"total":350000,"count":1},{"total":2000000,"count":1}]},{"depth":49,"sums":[{"total":100000,"count":1},{"total":350000,"count":1},{"total":2000000,"count":1}]},{"depth":50,"sums":[{"total":100000,"count":1},{"total":350000,"count":1},{"total":2000000,"count":1}]},{"depth":51,"sums":[{"total":100000,"count":1},{"total":350000,"count":1},{"total":2000000,"count":1}]},{"depth":52,"sums":[{"total":100000,"count":1},{"total":350000,"count":1},{"total":2000000,"count":1}]},{"depth":53,"sums":[{"total":100000,"count":1},{"total":350000,"count":1},{"total":2000000,"count":1}]},{"depth":54,"sums":[{"total":100000,"count":1},{"total":350000,"count":1},{"total":2000000,"count":1}]},{"depth":55,"sums":[{"total":100000,"count":1},{"total":350000,"count":1},{"total":2000000,"count":1}]},{"depth":56,"sums":[{"total":100000,"count":1},{"total":350000,"count":1},{"total":2000000,"count":1}]},{"depth":57,"sums":[{"total":100000,"count":1},{"total":350000,"count":1},{"total":2000000,"count":1}]},{"depth":58,"sums":[{"total":100000,"count":1},{"total":340000,"count":1},{"total":2000000,"count":1}]},{"depth":59,"sums":[{"total":100000,"count":1},{"total":340000,"count":1},{"total":2000000,"count":1}]},{"depth":60,"sums":[{"total":100000,"count":1},{"total":340000,"count":1},{"total":2000000,"count":1}]},{"depth":61,"sums":[{"total":100000,"count":1},{"total":340000,"count":1},{"total":2000000,"count":1}]},{"depth":62,"sums":[{"total":100000,"count":1},{"total":340000,"count":1},{"total":2000000,"count":1}]},{"depth":63,"sums":[{"total":100000,"count":1},{"total":350000,"count":1},{"total":2000000,"count":1}]},{"depth":64,"sums":[{"total":100000,"count":1},{"total":350000,"count":1},{"total":2000000,"count":1}]},{"depth":65,"sums":[{"total":100000,"count":1},{"total":350000,"count":1},{"total":2000000,"count":1}]},{"depth":66,"sums":[{"total":100000,"count":1},{"total":350000,"count":1},{"total":2000000,"count":1}]},{"depth":67,"sums":[{"total":100000,"count":1},{"total":350000,"count":1},{"total":2000000,"count":1}]},{"depth":68,"sums":[{"total":100000,"count":1},{"total":350000,"count":1},{"total":2000000,"count":1}]},{"depth":69,"sums":[{"total":100000,"count":1},{"total":350000,"count":1},{"total":2000000,"count":1}]},{"depth":70,"sums":[{"total":100000,"count":1},{"total":350000,"count":1},{"total":2000000,"count":1}]},{"depth":71,"sums":[{"total":100000,"count":1},{"total":350000,"count":1},{"total":2000000,"count":1}]},{"depth":72,"sums":[{"total":100000,"count":1},{"total":350000,"count":1},{"total":2000000,"count":1}]},{"depth":73,"sums":[{"total":100000,"count":1},{"total":350000,"count":1},{"total":2000000,"count":1}]},{"depth":74,"sums":[{"total":100000,"count":1},{"total":350000,"count":1},{"total":2000000,"count":1}]},{"depth":75,"sums":[{"total":100000,"count":1},{"total":350000,"count":1},{"total":2000000,"count":1}]},{"depth":76,"sums":[{"total":100000,"count":1},{"total":350000,"count":1},{"total":2000000,"count":1}]},{"depth":77,"sums":[{"total":100000,"count":1},{"total":350000,"count":1},{"total":2000000,"count":1}]},{"depth":78,"sums":[{"total":100000,"count":1},{"total":350000,"count":1},{"total":2000000,"count":1}]},{"depth":79,"sums":[{"total":100000,"count":1},{"total":350000,"count":1},{"total":2000000,"count":1}]},{"depth":80,"sums":[{"total":100000,"count":1},{"total":350000,"count":1},{"total":2000000,"count":1}]},{"depth":81,"sums":[{"total":100000,"count":1},{"total":350000,"count":1},{"total":2000000,"count":1}]},{"depth":82,"sums":[{"total":100000,"count":1},{"total":350000,"count":1},{"total":2000000,"count":1}]},{"depth":83,"sums":[{"total":100000,"count":1},{"total":350000,"count":1},{"total":2000000,"count":1}]},{"depth":84,"sums":[{"total":100000,"count":1},{"total":350000,"count":1},{"total":2000000,"count":1}]},{"depth":85,"sums":[{"total":100000,"count":1},{"total":350000,"count":1},{"total":2000000,"count":1}]},{"depth":86,"sums":[{"total":100000,"count":1},{"total":350000,"count":1},{"total":2000000,"count":1}]},{"depth":87,"sums":[{"total":100000,"count":1},{"total":350000,"count":1},{"total":2000000,"count":1}]},{"depth":88,"sums":[{"total":100000,"count":1},{"total":350000,"count":1},{"total":2000000,"count":1}]},{"depth":89,"sums":[{"total":100000,"count":1},{"total":350000,"count":1},{"total":2000000,"count":1}]},{"depth":90,"sums":[{"total":100000,"count":1},{"total":350000,"count":1},{"total":2000000,"count":1}]},{"depth":91,"sums":[{"total":100000,"count":1},{"total":350000,"count":1},{"total":2000000,"count":1}]},{"depth":92,"sums":[{"total":100000,"count":1},{"total":350000,"count":1},{"total":2000000,"count":1}]},{"depth":93,"sums":[{"total":100000,"count":1},{"total":350000,"count":1},{"total":2000000,"count":1}]},{"depth":94,"sums":[{"total":100000,"count":1},{"total":350000,"count":1},{"total":2000000,"count":1}]},{"depth":95,"sums":[{"total":100000,"count":1},{"total":350000,"count":1},{"total":2000000,"count":1}]},{"depth":96,"sums":[{"total":100000,"count":1},{"total":350000,"count":1},{"total":2000000,"count":1}]},{"depth":97,"sums":[{"total":100000,"count":1},{"total":350000,"count":1},{"total":2000000,"count":1}]},{"depth":98,"sums":[{"total":100000,"count":1},{"total":350000,"count":1},{"total":2000000,"count":1}]},{"depth":99,"sums":[{"total":100000,"count":1},{"total":350000,"count":1},{"total":2000000,"count":1}]},{"depth":100,"sums":[{"total":100000,"count":1},{"total":350000,"count":1},{"total":2000000,"count":1}]}],"deepest":100.000,"kept":98,"set_aside":0},"ascent":{"stet_version":2,"bottles":5,"reserve":2,"demands":[{"request":{"feature":{"fixed":80},"wanted":1},"depth":80},{"request":{"feature":{"fixed":50},"wanted":1},"depth":50},{"request":{"feature":{"fixed":20},"wanted":1},"depth":20}],"stops":[{"bottle":1,"depth":80,"demand":0},{"bottle":4,"depth":65},{"bottle":2,"depth":50,"demand":1},{"bottle":3,"depth":20,"demand":2}],"outcomes":[{"settled":{"time":146.000,"pressure":80.000,"temperature":10.0000,"salinity":35.0000,"oxygen":200.0000}}],"misfired":[]}}