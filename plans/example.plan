bottles 12   # how many are on the frame
reserve 2    # how many of those are kept spare, for the way up
band 2       # a stop's band reaches this many dbar above and below it
settle 30    # seconds in the band before a bottle is ready

# The requests, with the most important first.
oxygen-min x2
bottom
surface
thermocline
salinity-min 300-1500
oxygen-max
mixed-layer-base
salinity-max
2000 dbar
600 dbar
250 dbar x2
850 dbar
