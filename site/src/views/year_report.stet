// The report for the year to date, which explains why it isn't the quarters added up.
import browser
import ../results
import ../rules/spreadsheet { year_report_csv }
import ../rules/working { year_lower_terms, year_upper_terms }
import ../rules/year_newcomers { new_by_quarter }
import ../rules/year_reach { YearReach }
import ../rules/year_tables
import ../rules/year_wording
import ../rules/yearbook { Yearbook }
import ../state
import ./report_parts {
  Assumptions, Finding, KnownFacts, NoReport, Overlap, StatedFact, TitledFigures, Working,
}
import ./sharing { Sharing }
import ./village_working { VillageWorking }

pub view YearReport() {
  if results.year_reach is some(year) and not year.places.is_empty() {
    <Article book={state.book} year={year}/>
  } else {
    <NoReport/>
  }
}

view Article(book: Yearbook, year: YearReach) {
  live officers = Set.of(book.quarters.map(form => form.officer)).keys()
  live quarters = book.quarters.size

  // These search every village again, so they mustn't follow the headline.
  live by_sex = year_tables.people_by_sex(year)
  live new_people = new_by_quarter(year, @quarters)

  <Sharing
    on.download={Files.download(
      File([year_report_csv(book, year, @new_people)], book.file_name("csv"))
    )}
    on.copy_summary={sharing.copy_paragraphs(year_wording.summarize(book, year, @new_people))}
  />
  <article class="sheet report">
    <Finding
      period={book.period()}
      details={[book.latest().project, book.latest().district] + @officers}
      finding={year_wording.state_finding(book, year.totals())}
      headline={book.headline}
      totals={year.totals()}
    />
    <section class="by-quarter">
      <h3>"Each quarter's own range"</h3>
      <ul>
        for range in year_wording.quarter_ranges(book, year, @new_people) { <li>{range}</li> }
      </ul>
      <p>"{year_wording.why_not_added} {year_wording.what_new_means}"</p>
    </section>
    <Overlap
      explanation={year_wording.explain_overlap(year.totals())}
      totals={year.totals()}
      table={year_tables.people_by_village(year)}
    />
    <KnownFacts
      title="Facts across quarters"
      facts={stated_links(book)}
      if_none="None was recorded, so nothing is assumed about who came back."
    />
    <section>
      <h3>"Who was reached, and when"</h3>
      <p>
        "Each sex has as many people as the registers prove. Attendances aren't numbers of people, so those can be added up."
      </p>
      <div class="pair">
        <TitledFigures table={@by_sex}/>
        <TitledFigures table={year_tables.attendance_by_quarter(book)}/>
      </div>
    </section>
    <Working explanation={year_wording.how_to_read_working}>
      for place in year.places {
        <VillageWorking
          name={place.name}
          lower={year_lower_terms(book, place.bounds)}
          upper={year_upper_terms(book, place.bounds)}
          least={place.bounds.lower}
          most={place.bounds.upper}
        />
      }
    </Working>
    <Assumptions>
      for assumption in year_wording.assumptions { <li>{assumption}</li> }
    </Assumptions>
  </article>
}

fn stated_links(book: Yearbook) -> List<StatedFact> {
  book.links.map(it => StatedFact {
    sentence: year_wording.state_link(book, it),
    source: it.source,
  })
}
