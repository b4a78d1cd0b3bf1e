{"id":"F1","type":"restrict","parcel":"Marsh","restriction":"no draining"}
{"id":"F2","type":"split","parcel":"Farm","into":{"West":[[0,0],[0,1]],"East":[[1,0],[1,1]]}}
{"id":"F3","type":"merge","parcels":["East","Marsh"],"into":"Park"}
{"id":"F4","type":"split","parcel":"Hill","into":{"Top":[[3,0]],"Quarry":[[3,1]]}}
{"id":"F5","type":"restrict","parcel":"Quarry","restriction":"no blasting at night"}
