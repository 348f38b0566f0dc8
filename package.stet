stet 56 sha384:658c0ceddce032c2ec93ad0d6c2df790ca35b82e3f3ce2910de0543e517042ed50e513aa28f6096ac7d51be6bb79e9c1

// The sites that the page may load from or send to. It checks each address against this as it runs (stet doc NEEDS, Pages).
limits site
  may connect to self

  // The seal. These modules know a flash's light and its cause, so the views may call nothing in
  // them, even a function that's added later. site/src/app.stet has the rest.
  only site/src/flash may use site/src/sky.stet
  only site/src/flash, site/src/ring may use site/src/cleaning.stet
  only site/src/flash, site/src/sky may use site/src/run.night_rng, site/src/run.flash_rng
  only site/src/flash, site/src/quality, site/src/sky may use site/src/ring.stet
  only site/src/logbook may use site/src/flash.stet except site/src/flash.observe, site/src/flash.example_of

  // Only the saved logbook can bring out the truth. plot.stet can reach the truth, so the views may
  // call only what lays out the chart.
  only site/src/desk, site/src/plot may use site/src/truth.stet
  only site/src/desk may use site/src/plot.stet except site/src/plot.column_of, site/src/plot.axis, site/src/plot.Axis.height_of, site/src/plot.Axis.ticks, site/src/plot.Column.is_settled

  // Only the desk can change what's saved. The views may ask how saving stands, and try it again.
  only site/src/saves may use Storage
  only site/src/desk may use site/src/saves.stet except site/src/saves.has_latest_save, site/src/saves.is_unreadable, site/src/saves.is_unsaved, site/src/saves.are_limits_unsaved, site/src/saves.save_again

ui site/
