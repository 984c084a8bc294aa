{"restart":{"count":1,"believed":{"time":2.000,"pressure":3.000}},"cut":{"place":{"offset":14,"tail":"MSwyLCwsCjIsMywsLAo="},"is_open":false}}