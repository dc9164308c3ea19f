// The tables, and the rules that the database keeps.
import server/db
import server/db_rules
import server/idempotency_sql

pub type Migrations {}

// At startup the server runs any of these that it hasn't run before. To change a table, add a step
// at the end, and never edit one that has run.
pub Migrations is db.Schema {
  steps = [
    // Another app has another id, so neither starts on the other's database.
    db.app_id("b788bd1e2d00122d"),
    idempotency_sql.create_table,
    db.step(
      "create_account",
      """
        create table account (
          id bigserial primary key,
          name text not null,
          role text not null check (role in ('reporter', 'staff', 'triager', 'admin')),
          token_hash bytea unique);
        insert into account (name, role) values ('admin', 'admin')
        """,
    ),
    db.step(
      "create_report",
      """
        create table report (
          id bigserial primary key,
          reporter_id bigint not null references account,
          title text not null,
          product text,
          description text,
          impact text,
          submitted_at timestamptz not null default now(),
          completed_at timestamptz,
          constraint complete_has_every_part
            check ((completed_at is not null) = (num_nulls(product, description, impact) = 0)));
        create index report_by_reporter on report (reporter_id, id)
        """,
    ),
    db_rules.on_update(
      "complete_report_is_final",
      "report",
      """
        old.completed_at is null
          or (new.completed_at = old.completed_at and new.title = old.title
            and new.product = old.product and new.description = old.description
            and new.impact = old.impact)
        """,
    ),
    db.step(
      "create_finding",
      """
        create table finding (
          id bigserial primary key,
          summary text not null,
          merged_into bigint references finding,
          head_id bigint not null references finding,
          constraint head_is_unmerged check ((merged_into is null) = (head_id = id)));
        create index finding_by_merged_into on finding (merged_into);
        create index finding_by_head on finding (head_id)
        """,
    ),
    db_rules.always(
      "merged_findings_share_a_head",
      "finding",
      """
        not exists (select 1 from finding parent
          where parent.id = finding.merged_into and parent.head_id <> finding.head_id)
        """,
    ),
    db.step(
      "create_product",
      """
        create table product (
          id bigserial primary key,
          name text not null,
          name_key text not null unique)
        """,
    ),
    db.step(
      "create_affected",
      """
        create table affected (
          finding_id bigint not null references finding,
          product_id bigint not null references product,
          fix_version text,
          primary key (finding_id, product_id));
        alter table finding add column is_fixed boolean not null default false
        """,
    ),
    // This and the later rules about a whole's verdict say in SQL what verdict.stet works out, so a
    // change that forgets to recalculate is rolled back.
    db_rules.always(
      "fixed_when_every_product_is",
      "finding",
      """
        is_fixed = (
          select count(*) > 0 and count(distinct affected.product_id)
            = count(distinct case when affected.fix_version is not null then affected.product_id end)
          from finding part join affected on affected.finding_id = part.id
          where part.head_id = finding.id)
        """,
    ),
    db.step(
      "add_report_status",
      """
        alter table report add column status text not null default 'open'
          check (status in ('open', 'withdrawn', 'rejected'))
        """,
    ),
    db.step(
      "create_link",
      """
        create table link (
          finding_id bigint not null references finding,
          report_id bigint not null references report,
          primary key (finding_id, report_id));
        create index link_by_report on link (report_id);
        alter table finding add column first_report_id bigint references report
        """,
    ),
    db_rules.always(
      "first_complete_report_has_credit",
      "finding",
      """
        coalesce(first_report_id, 0) = coalesce((
          select report.id
          from finding part
            join link on link.finding_id = part.id
            join report on report.id = link.report_id
          where part.head_id = finding.id and report.status = 'open' and report.completed_at is not null
          order by report.completed_at, report.submitted_at, report.id limit 1), 0)
        """,
    ),
    db.step(
      "add_disclosure_dates",
      """
        alter table report add column promised_on date;
        alter table finding add column disclose_on date
        """,
    ),
    db_rules.on_update(
      "promise_is_never_put_back",
      "report",
      "old.promised_on is null or new.promised_on <= old.promised_on",
    ),
    db_rules.always(
      "disclosed_at_earliest_promise",
      "finding",
      """
        disclose_on is not distinct from (
          select min(report.promised_on)
          from finding part
            join link on link.finding_id = part.id
            join report on report.id = link.report_id
          where part.head_id = finding.id)
        """,
    ),
    // A report's times are its place in line, so each has to be that of the change which earned it.
    db_rules.on_insert(
      "new_report_is_dated_now",
      "report",
      "new.submitted_at = now() and coalesce(new.completed_at, now()) = now()",
    ).ignorable(),
    db_rules.on_update(
      "completion_is_dated_now",
      "report",
      "old.completed_at is not null or coalesce(new.completed_at, now()) = now()",
    ).ignorable(),
    db_rules.on_update(
      "submission_is_final",
      "report",
      "new.id = old.id and new.reporter_id = old.reporter_id and new.submitted_at = old.submitted_at",
    ).ignorable(),
    db_rules.on_update(
      "withdrawal_is_final",
      "report",
      "old.status <> 'withdrawn' or new.status = 'withdrawn'",
    ).ignorable(),
    db_rules.on_update(
      "only_open_report_is_edited",
      "report",
      """
        old.status = 'open'
          or (new.title = old.title and new.product is not distinct from old.product
            and new.description is not distinct from old.description
            and new.impact is not distinct from old.impact)
        """,
    ).ignorable(),
    // A triager links a report for what it says, so its reporter can then only fill in the rest.
    db_rules.on_update(
      "linked_report_keeps_its_words",
      "report",
      """
        (new.title = old.title
            and (old.product is null or new.product is not distinct from old.product)
            and (old.description is null or new.description is not distinct from old.description)
            and (old.impact is null or new.impact is not distinct from old.impact))
          or not exists (select 1 from link where link.report_id = new.id)
        """,
    ),
    db.step("add_link_label", "alter table link add column label text"),
    // turns.stet explains `answer_number`.
    // An older build takes every link to count from the report itself, so it mustn't start.
    db.step(
      "add_link_question",
      """
        alter table link add column question text, add column counts_from bigint default 0,
          add column answer_number bigint,
          add constraint link_waits_or_counts check (num_nulls(question, counts_from) = 1),
          add constraint question_has_answer_number check ((question is null) = (answer_number is null))
        """,
    ).block_rollback(),
    db.step(
      "create_supplement",
      """
        create table supplement (
          report_id bigint not null references report,
          number bigint not null check (number >= 1),
          text text not null,
          added_at timestamptz not null default now(),
          primary key (report_id, number))
        """,
    ),
    db_rules.on_insert("new_supplement_is_dated_now", "supplement", "new.added_at = now()"),
    db_rules.on_update("supplement_is_never_changed", "supplement", "false"),
    db_rules.on_delete("supplement_is_never_removed", "supplement", "false"),
    db_rules.always(
      "link_counts_from_saved_words",
      "link",
      """
        coalesce(counts_from, 0) = 0 or exists (select 1 from supplement
          where supplement.report_id = link.report_id and supplement.number = link.counts_from)
        """,
    ),
    db_rules.always(
      "first_accepted_words_have_credit",
      "finding",
      """
        coalesce(first_report_id, 0) = coalesce((
          select report.id
          from finding part
            join link on link.finding_id = part.id
            join report on report.id = link.report_id
            left join supplement
              on supplement.report_id = link.report_id and supplement.number = link.counts_from
          where part.head_id = finding.id and report.status = 'open' and report.completed_at is not null
            and link.question is null
          order by coalesce(supplement.added_at, report.completed_at), report.submitted_at, report.id
          limit 1), 0)
        """,
    ),
    db_rules.drop("first_complete_report_has_credit"),
  ]
}
