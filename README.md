# Duplicate Defect Report Credit

An HTTP service on Postgres that groups outside security reports under the defects they describe, and recalculates who gets credit whenever the grouping changes.
