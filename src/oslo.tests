// A network in which two bags compete for the way to TOS by Oslo. The hub is FRA.

pub const airports_csv = """
  airport,time_zone,handling_minutes
  FRA,Europe/Berlin,45
  OSL,Europe/Oslo,30
  TOS,Europe/Oslo,20
  """

pub const flights_csv = """
  flight,from,to,departs,arrives,spare
  SK1,FRA,OSL,2027-01-07 14:00,2027-01-07 16:00,1
  SK2,FRA,OSL,2027-01-07 19:00,2027-01-07 21:00,1
  SK3,OSL,TOS,2027-01-07 21:30,2027-01-07 23:00,2
  SK4,FRA,TOS,2027-01-08 08:00,2027-01-08 11:30,6
  """

pub const no_bags_csv = "tag,booking,passenger,destination\n"
pub const bags_csv = "{no_bags_csv}T1,AAA,Ann,TOS\nT2,BBB,Bob,TOS\n"

// One passenger, whose name is written two ways.
pub const jan_csv = "{no_bags_csv}T1,A,Jan de Vries,TOS\nT2,A,Jan DeVries,TOS\n"

// The flights' keys.
pub const sk1 = "2027-01-07-FRA-SK1"
pub const sk2 = "2027-01-07-FRA-SK2"
pub const sk3 = "2027-01-07-OSL-SK3"
pub const sk4 = "2027-01-08-FRA-SK4"
