stet 56 sha384:658c0ceddce032c2ec93ad0d6c2df790ca35b82e3f3ce2910de0543e517042ed50e513aa28f6096ac7d51be6bb79e9c1

// The sites that the page may load from or send to. It checks each address against this as it runs (stet doc NEEDS, Pages).
limits site
  may connect to self

  // The seal. These modules know a flash's light and its cause, so the views may call nothing in
  // them, even a function that's added later. site/src/app.stet has the rest.
  only site/src/flash may use site/src/sky.stet
  only site/src/flash, site/src/ring may use site/src/cleaning.stet
  only site/src/flash, site/src/sky may use site/src/run.night_rng, site/src/run.flash_rng
  only site/src/flash, site/src/quality, site/src/sky may use site/src/ring.stet
  only site/src/logbook may use site/src/flash.stet except site/src/flash.observe, site/src/flash.example_of

  // Only the saved logbook can bring out the truth, and only the desk can save it. plot.stet can
  // reach the truth, so the views may call only what lays out the chart.
  only site/src/desk, site/src/plot may use site/src/truth.stet
  only site/src/desk may use site/src/plot.stet except site/src/plot.column_of, site/src/plot.axis, site/src/plot.Axis.height_of, site/src/plot.Axis.ticks, site/src/plot.Column.is_settled
  only site/src/desk may use Storage

ui site/
