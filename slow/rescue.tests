// Too slow for the gate. Run it after changing the crew, the streets, the water or the fat:
//   stet test --optimized slow/rescue.tests
import ../site/src/crew/crew { is_rescued, left_alone }
import ../site/src/sewer/street { Street }

test "called to any street after two minutes, the crew clears it in nine games of ten" {
  set_time_limit(30m)
  street = each(Street.all)
  expect List.filled_by(10, k => k + 11).count(seed => is_rescued(left_alone(street, seed, 120)))
    >= 9
}
