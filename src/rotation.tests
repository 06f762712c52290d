import server/scenarios
import ./main { play }
import ./samples { assign, hand_back_next, office_with, tester }

test "the next tester isn't sent to a kiosk that has just been found shut" with scenarios {
  play(() => {
    _ = office_with(["A", "B"])
    expect hand_back_next(tester("amina"), each(:closed, :not_found)) == "A"
    expect assign(tester("brian")).kiosk == "B"
  })
}
