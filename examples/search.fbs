// A page of search results, as it's cached.
namespace Search;

struct Score { relevance: float; tier: ubyte; }

table Site { host: string; icon: [ubyte]; }

table Hit {
  id: ulong;
  score: Score;
  title: string;
  snippet: string;
  language: string;
  site: Site;
}

table Results {
  query: string;
  hits: [Hit];
  top_site: Site;
}

file_identifier "SRCH";
root_type Results;
