import ./experiment_file
import ./fixtures { small_file, some_runs }
import ./timeline

test "the script has each run's changes, and then its count" {
  experiment = experiment_file.parse(small_file)
  stages = timeline.stages(some_runs(experiment)[..4], experiment.instrument)
  expect script(stages, experiment) == """
    # Made by beamplan. The times assume that the rack starts at 300 K.

    # Run 1, from 0:00:00 to 0:16:17
    ramp 290.5 3
    wait 100
    move detector 2
    move chopper 6
    slot 2
    count 600 001_gel_290.5K_near

    # Run 2, from 0:16:17 to 0:35:22
    ramp 330 6
    wait 100
    move detector 8
    count 600 002_gel_330K_far

    # Run 3, from 0:35:22 to 0:50:29
    slot 3
    count 900 003_salt_330K_far

    # Run 4, from 0:50:29 to 1:11:16
    ramp 290.5 3
    wait 100
    move detector 2
    slot 1
    count 300 004_empty-quartz_290.5K_near

    """
}
