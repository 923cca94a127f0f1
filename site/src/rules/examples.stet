// Households to try the page with.
import ./answers { Answers }
import ./entered { EnteredHousehold, EnteredWork }

pub table Example | label: Str {
  older_house     | "A family in an older house"
  retiree         | "A retiree in a mobile home"
  renter          | "A renter with questions still open"
}

pub fn Example.household(self) -> EnteredHousehold {
  match self {
    :older_house => EnteredHousehold {
      answers: Answers.of([
        :owner, :house, :before_1980, :in_town, :gas, :brightwater, :under_65, :filer, :certified,
        :cold_climate,
      ]),
      work: EnteredWork.of([(:attic, 2_600), (:sealing, 800), (:heat_pump, 13_000)]),
    }
    :retiree => EnteredHousehold {
      answers: Answers.of([
        :owner, :mobile_home, :from_1980, :out_of_town, :oil, :coop, :low_income, :senior,
        :non_filer, :certified, :standard,
      ]),
      work: EnteredWork.of([(:attic, 2_000), (:heat_pump, 9_000)]),
    }
    :renter => EnteredHousehold {
      answers: Answers.of([:renter, :house, :in_town, :gas]),
      work: EnteredWork.of([(:attic, 1_800), (:sealing, 500)]),
    }
  }
}
