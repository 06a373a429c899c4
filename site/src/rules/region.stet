// The countries that a regional premiere covers.
import ./names { Name }
import ./territory { Country }

pub data Region { name: Name, countries: List<Country> }
