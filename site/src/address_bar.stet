// Keeps the page's address in step with its experiment.
import router
import widgets/toasts
import ./address
import ./bench

task warn_of_refused_parts {
  for name in address.read().refused {
    toasts.show(
      "The address’s “{name}” can’t be used, so the page has its default.",
      kind: :warning,
    )
  }
}

// It waits for a slider to settle, since browsers limit how often an address may change. It follows
// the address too, since Back can bring back an earlier one.
task keep_address {
  restart on bench.experiment, router.url

  await sleep(300ms)
  address.write(bench.experiment)
}
