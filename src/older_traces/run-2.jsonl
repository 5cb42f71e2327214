{"start":{"command":["job"],"time":"2027-01-02T00:00:00Z","data_files":[]}}
{"cursor":{"file":"out","access":"write","number":1}}
{"sample":{"micros":1000,"positions":[[0,900,900]]}}
{"sample":{"micros":2000,"positions":[[0,1200,1200]]}}
{"sample":{"micros":3000,"positions":[[0,1500,1500]]}}
{"sample":{"micros":4000,"positions":[[0,2400,2400]]}}
{"sample":{"micros":5000,"positions":[[0,2700,2700]]}}
{"sample":{"micros":6000,"positions":[[0,3000,3000]]}}
{"sample":{"micros":7000,"positions":[[0,3900,3900]]}}
{"sample":{"micros":8000,"positions":[[0,4200,4200]]}}
{"sample":{"micros":9000,"positions":[[0,4500,4500]]}}
{"sample":{"micros":10000,"positions":[[0,5400,5400]]}}
{"sample":{"micros":11000,"positions":[[0,5700,5700]]}}
{"sample":{"micros":12000,"positions":[[0,6000,6000]]}}
{"end":{"exit":{"exited":0},"samples":12,"hidden_samples":0,"mapped":[]}}
