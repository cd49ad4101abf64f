# A gearbox line. Each machined housing is joined with two gears and tested.
# A gearbox that fails is repaired, and tested again.
shift 8h

buffer castings  2
buffer housings  2
buffer gears     4
buffer gearboxes 1
buffer repairs   3

station Cast
  starts
  cycle 40s
  breaks every 50m for 5m
  scrap 2%
  gives castings

station Mill
  takes castings
  cycle 46s
  variation 10%
  breaks every 2h for 6m
  changeover every 120 parts for 8m
  gives housings

station Hob
  starts
  cycle 17s
  breaks every 3h for 4m
  scrap 1%
  gives gears

station Assemble
  takes housings
  takes 2 gears
  cycle 48s
  variation 25%
  gives gearboxes

station Test
  takes gearboxes
  cycle 35s
  rework 4% to repairs
  ships

station Repair
  takes repairs
  cycle 3m
  variation 50%
  scrap 10%
  gives gearboxes
