// The desks that share the satellite.
pub table Desk | label: Str {
  farming      | "Farming"
  mapping      | "Mapping"
  flood        | "Flood"
}
