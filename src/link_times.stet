// A link's time is its report's completion, or when the supplement that it counts from was added.
import sql { Row }

// Gives each link its report's columns and that supplement's `added_at`, which is all that a
// `verdict.Link` needs. So a row's `id` is its report's. The caller passes the rows that it may
// reach, and T picks the columns.
pub fn join<T: Row + record of Row, L: sql.Named, R: sql.Named, S: sql.Named>(
  links: sql.Rows<L>,
  reports: sql.Rows<R>,
  supplements: sql.Rows<S>,
) -> sql.Rows<T> {
  """
    select link.*, report.*, supplement.added_at from {links} link
      join {reports} report on report.id = link.report_id
      left join {supplements} supplement
        on supplement.report_id = link.report_id and supplement.number = link.counts_from
    """
}
