import ./experiment_file
import ./fixtures { carried_on, small_file, some_runs }
import ./runs { with_backgrounds }

test "the table names each measurement's background" {
  experiment = experiment_file.parse(small_file)
  expect pairs(some_runs(experiment), experiment) == """
    measurement,background,sample,holder,kelvin,setting,measurement_seconds,background_seconds
    001_gel_290.5K_near,004_empty-quartz_290.5K_near,gel,quartz,290.5,near,600,300
    002_gel_330K_far,005_empty-quartz_330K_far,gel,quartz,330,far,600,300
    003_salt_330K_far,005_empty-quartz_330K_far,salt,quartz,330,far,900,300

    """
}

test "finished work comes first, and the latest background that's long enough is reused" {
  experiment = carried_on(small_file, """
    ramp 330 6
    move detector 8
    move chopper 6
    count 300 9_empty-quartz_330K_far
    count 901 8_salt_330K_far
    count 301 7_empty-quartz_330K_far
    count 299 6_empty-quartz_330K_far
    lost 600 998_gel_330K_far
    move detector 2
    count 600 005_gel_330K_near
    """)
  runs = with_backgrounds(experiment.to_plan[..1], experiment.holders, experiment.history)
  expect pairs(runs, experiment) == """
    measurement,background,sample,holder,kelvin,setting,measurement_seconds,background_seconds
    8_salt_330K_far,7_empty-quartz_330K_far,salt,quartz,330,far,901,301
    005_gel_330K_near,1000_empty-quartz_330K_near,gel,quartz,330,near,600,300
    999_gel_330K_far,7_empty-quartz_330K_far,gel,quartz,330,far,600,301

    """
}
