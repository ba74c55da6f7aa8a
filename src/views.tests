import ./fixtures { noon, ready_bank }
import ./pump { Terms }

test "a job is overdue just when its due_back has passed, and never if it has no length" {
  var bank = ready_bank(0, [100, 100])
  bank.request_service(0, "ming", noon, Terms { minutes: 90 })
  bank.request_service(1, "ming", noon)
  late = each(0s, 1us, 1s)
  shown = of_bank("ro", bank, noon + 90m + late).pumps.filter_map(pump => pump.service)
  expect shown.map(job => (job.due_back, job.overdue)) == [(noon + 90m, late > 0s), (none, false)]
}
