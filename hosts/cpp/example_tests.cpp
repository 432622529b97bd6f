// Runs the small caller, and looks at what it prints and how it exits. test/small_caller.sh builds it in the
// folder where this runs.
#include <fcntl.h>
#include <sys/resource.h>
#include <sys/wait.h>
#include <unistd.h>

#include <csignal>
#include <functional>
#include <numeric>
#include <random>
#include <regex>
#include <sstream>
#include <string>

#include "expect.hpp"

using std::int64_t;
using std::string;

struct Outcome {
  int status;
  string output, errors;

  bool operator==(const Outcome &other) const {
    return status == other.status && output == other.output && errors == other.errors;
  }
};

static Outcome error(const string &message) { return {1, "", "example: " + message + "\n"}; }

static const Outcome input_error = error("expected n, k and then n whole numbers");
static const Outcome nothing_fits{0, "NIE\n", ""};
static const string write_error = "example: the answer couldn't be written\n";

// For a failure's report, since the same line may check many runs.
static string last_run;

static string read_all(FILE *file) {
  string text;
  for (int c; (c = std::getc(file)) != EOF;) text += static_cast<char>(c);
  std::fclose(file);
  return text;
}

// `prepare` is called in the new process, just before the command.
static Outcome run(const string &input, const string &command = "./example",
                   const std::function<void()> &prepare = [] {}) {
  FILE *in = std::tmpfile(), *out = std::tmpfile();
  int errors[2];
  EXPECT(in && out && pipe(errors) == 0);
  EXPECT(std::fwrite(input.data(), 1, input.size(), in) == input.size());
  std::rewind(in);

  pid_t child = fork();
  EXPECT(child >= 0);
  if (child == 0) {
    dup2(fileno(in), STDIN_FILENO);
    dup2(fileno(out), STDOUT_FILENO);
    dup2(errors[1], STDERR_FILENO);
    prepare();
    execlp("sh", "sh", "-c", command.c_str(), nullptr);
    _exit(127);
  }

  std::fclose(in);
  close(errors[1]);
  string message = read_all(fdopen(errors[0], "r"));
  int status;
  EXPECT(waitpid(child, &status, 0) == child);
  std::rewind(out);
  Outcome outcome{WIFEXITED(status) ? WEXITSTATUS(status) : -1, read_all(out), message};
  last_run = "`" + command + "` on `" + input + "` exited with " + std::to_string(outcome.status) + ":\n" +
             outcome.output + outcome.errors;
  return outcome;
}

// Whether the run succeeded, and every method gave this total and any bounds that are given.
static bool answers(const Outcome &outcome, const string &total, const string &bounds = "") {
  string expected = ": total " + total + ", bounds " + (bounds.empty() ? "" : bounds + ", ");
  std::istringstream lines(outcome.output);
  string line;
  for (string method : {"plain", "divide and conquer", "penalty search"}) {
    do {
      if (!std::getline(lines, line)) return false;
    } while (line.find("  violation at ") == 0);
    if (line.find(method + expected) != 0) return false;
  }
  return outcome.status == 0 && outcome.errors.empty();
}

static bool is_error(const Outcome &outcome) {
  return outcome.status == 1 && outcome.output.empty() && outcome.errors.find("example: ") == 0;
}

static const string digits_in_three = "8 3  3 1 4 1 5 9 2 6\n";

static void the_arguments_give_the_goal_and_the_limits() {
  EXPECT(answers(run("8 4  3 1 4 1 5 9 2 6\n", "./example 2"), "301", "0 2 4 6 8"));
  EXPECT(answers(run(digits_in_three, "./example --greatest 1 3"), "405"));
  EXPECT(run(digits_in_three, "./example --greatest 1 2") == nothing_fits);
}

static void each_method_reports_its_calls_and_violation() {
  string answer = ": total 90, bounds 0 2 6, 6 + 8 calls\n  violation at 0 1 3 4, so the plain method was used\n";
  EXPECT(run("6 2  4 -7 2 5 -1 3\n", "./example --greatest 2") ==
         Outcome{0, "plain" + answer + "divide and conquer" + answer + "penalty search" + answer, ""});
}

static void the_librarys_errors_are_passed_on() {
  EXPECT(run("0 0\n") == error("the length has to be from 1 to 2147483647"));
  EXPECT(run("3 4  1 2 3\n") == error("the number of pieces has to be from 1 to the length"));
}

// Only nothing fitting is an answer. Any other refusal is an error.
static void bad_arguments_are_errors() {
  for (string arguments : {"0", "3 2", "2x", "1 9223372036854775808", "1 3 5", "1 3 --greatest", "1 --greatest",
                           "--greatest --greatest", "--greatest 1 3 5"}) {
    EXPECT(is_error(run(digits_in_three, "./example " + arguments)));
  }
}

static void only_whole_numbers_are_read() {
  for (auto input : {"3 2  1 2 1e9\n", "3 2  1 2 1,000\n", "3 2  1 2 3.9\n", "3 2  1 2 0x10\n", "3 2  1e9 2 1\n",
                     "3 2  10-20 5 7\n", "3 2  1 2-3\n", "3+2  1 2 3\n", "3 2-1 2 3\n"}) {
    EXPECT(run(input) == input_error);
  }
  EXPECT(answers(run("3 2  1 2 1000000000\n"), "1000000000000000009", "0 2 3"));
  EXPECT(answers(run("3 2  10 -20 5\n"), "125", "0 2 3"));
}

static void nothing_may_follow_the_last_item() {
  EXPECT(run("3 2  1 2 3 4 5\n") == input_error);
  EXPECT(run("3 2  1 2 3 end\n") == input_error);
  EXPECT(answers(run("5 2  1 2 3 4 5\n"), "117", "0 3 5"));
}

static void bad_input_is_an_error_even_if_nothing_fits() {
  EXPECT(run("3 2  1 2 3\n", "./example 1 1") == nothing_fits);
  EXPECT(run("3 2  1 2 3x\n", "./example 1 1") == input_error);
  EXPECT(run("3 2  1 2 3 4\n", "./example 1 1") == input_error);
}

static void signs_zeros_and_any_white_space_are_fine() {
  EXPECT(answers(run("3 2\r\n+1\t002 3\r\n\r\n"), "18", "0 2 3"));
  EXPECT(answers(run("3 2 1 2 3"), "18", "0 2 3"));
}

static void sums_up_to_the_stated_limit_are_small_enough() {
  EXPECT(answers(run("1 1  3037000499\n"), "9223372030926249001", "0 1"));
  EXPECT(answers(run("1 1  -3037000499\n"), "9223372030926249001", "0 1"));
  EXPECT(is_error(run("1 1  3037000500\n")));
  EXPECT(is_error(run("1 1  -3037000500\n")));
  EXPECT(run("2 2  3037000499 -3037000499\n") == error("the total doesn't fit in 64 bits"));  // Each cost does.
}

static void a_limit_on_the_longest_piece_keeps_the_sums_small() {
  string input = "1000 100", bounds = "0";
  for (int i = 0; i < 1000; i++) input += " 4000000";
  for (int end = 10; end <= 1000; end += 10) bounds += " " + std::to_string(end);
  EXPECT(is_error(run(input)));
  EXPECT(answers(run(input, "./example 1 700"), "160000000000000000", bounds));
}

// The numbers in the text, if it's n, k and exactly n whole numbers. A negative n counts as no items,
// and is left for the library to refuse.
static std::optional<std::vector<int64_t>> numbers_in(const string &text) {
  static const std::regex any_word("[^ \t\n\v\f\r]+"), whole_number("([+-]?)0*([0-9]{1,19})");
  std::vector<int64_t> numbers;
  for (std::sregex_iterator word(text.begin(), text.end(), any_word), end; word != end; ++word) {
    std::smatch parts;
    if (!std::regex_match((*word)[0].first, (*word)[0].second, parts, whole_number)) return std::nullopt;
    cuts::Wide number = cuts::Wide{std::stoull(parts[2])} * (parts[1] == "-" ? -1 : 1);
    if (number < INT64_MIN || number > INT64_MAX) return std::nullopt;
    numbers.push_back(number);
  }
  if (numbers.size() < 2 || std::max<int64_t>(numbers[0], 0) != int64_t(numbers.size()) - 2) return std::nullopt;
  return numbers;
}

// The least total for n, k and the items, unless k is out of range or a sum or the total is too large.
static std::optional<int64_t> least_total(const std::vector<int64_t> &numbers) try {
  auto items = numbers.begin() + 2;
  auto cost = [&](int64_t begin, int64_t end) {
    auto sum = std::accumulate(items + begin, items + end, cuts::Wide{0});
    if (sum < -3'037'000'499 || sum > 3'037'000'499) throw std::overflow_error("too large");
    return int64_t(sum * sum);
  };
  return cuts::solve(numbers[0], numbers[1], cost, cuts::Method::plain).total();
} catch (const std::exception &) {
  return std::nullopt;
}

// Up to five items, spelled and spaced in any way. Often there are too few or too many of them, or a
// few bytes are changed.
static string draw_input(std::mt19937 &random) {
  auto one_of = [&](std::vector<string> choices) { return choices[random() % choices.size()]; };
  auto space = [&] { return one_of({" ", " ", "  ", "\t", "\n", "\r\n", "\n\n", "\v", "\f"}); };
  auto zeros = [&] { return one_of({"", "", "", "0", string(30, '0')}); };

  int length = 1 + random() % 5, pieces = 1 + random() % length;
  string text = one_of({"", space()});
  for (int number : {length, pieces}) text += one_of({"", "+"}) + zeros() + std::to_string(number) + space();

  int items = random() % 4 ? length : random() % 8;
  for (int i = 0; i < items; i++) {
    if (i > 0) text += space();
    text += one_of({"", "", "+", "-"}) + zeros();
    text += random() % 20 ? std::to_string(random() % 1000)
                          : one_of({"3037000499", "3037000500", "9223372036854775807", "9223372036854775808",
                                    "9223372036854775809", "18446744073709551617"});
  }
  text += one_of({"", space()});

  for (int changes = random() % 3; changes > 0; changes--) {
    string bytes = one_of({"", " ", "+", "-", ".", ",", "e", "x", "7", string(1, '\0'), string(1, char(random()))});
    auto at = random() % (text.size() + 1);
    text.replace(at, random() % 2, bytes);
  }
  return text;
}

static void any_input_gets_its_own_answer_or_an_error() {
  std::mt19937 random(1);
  int answered = 0, malformed = 0;
  for (int i = 0; i < 3000; i++) {
    string input = draw_input(random);
    auto outcome = run(input);
    auto numbers = numbers_in(input);
    if (!numbers) {
      EXPECT(outcome == input_error);
      malformed++;
    } else if (auto total = least_total(*numbers)) {
      EXPECT(answers(outcome, std::to_string(*total)));
      answered++;
    } else {
      EXPECT(is_error(outcome) && outcome.errors != input_error.errors);
    }
  }
  EXPECT(answered > 500 && malformed > 500);
}

// What wasn't read might have been more digits or more items, wherever the reading stopped.
static void a_failed_read_is_not_the_end_of_the_input() {
  string input = "3 2  1 2 345\n";
  for (std::size_t size = 0; size <= input.size(); size++) {
    // Reading this pipe fails once it's empty, since it's still open and can't wait.
    auto fail_after_size = [&] {
      int ends[2];
      EXPECT(pipe2(ends, O_NONBLOCK) == 0 && write(ends[1], input.data(), size) == ssize_t(size));
      dup2(ends[0], STDIN_FILENO);
    };
    EXPECT(is_error(run(input, "./example", fail_after_size)));
    EXPECT(is_error(run(input, "./example 1 1", fail_after_size)));
  }
}

static void a_full_or_closed_output_is_an_error() {
  for (auto command : {"./example > /dev/full", "./example 1 1 > /dev/full", "./example >&-", "./example 1 1 >&-"}) {
    EXPECT(run("3 2  1 2 3\n", command) == Outcome{1, "", write_error});
  }
}

// Runs the command with room for each multiple of `step` bytes, for all but one byte, and for them all.
static void succeeds_only_with_room(const string &input, const string &command, std::size_t step = 1) {
  auto with_room = [&](rlim_t room) {
    return run(input, command, [&] {
      rlimit limit{room, room};
      EXPECT(std::signal(SIGXFSZ, SIG_IGN) != SIG_ERR && setrlimit(RLIMIT_FSIZE, &limit) == 0);
    });
  };

  auto whole = run(input, command);
  auto size = whole.output.size();
  EXPECT(whole.status == 0 && size > 0 && with_room(size) == whole);
  auto cut_at = [&](std::size_t room) { return Outcome{1, whole.output.substr(0, room), write_error}; };
  EXPECT(with_room(size - 1) == cut_at(size - 1));
  for (std::size_t room = 0; room < size; room += step) EXPECT(with_room(room) == cut_at(room));
}

static void losing_any_of_any_answer_is_an_error() {
  string long_input = "2000 2000";
  for (int i = 0; i < 2000; i++) long_input += " 1";

  // The failure shows in a different call if the output is buffered by line, as a terminal's is, or not at all.
  for (string command : {"./example", "stdbuf -oL ./example", "stdbuf -o0 ./example"}) {
    succeeds_only_with_room("3 2  1 2 3\n", command);
    succeeds_only_with_room("3 2  1 2 3\n", command + " 1 1");
    succeeds_only_with_room("3 2  1 2 3\n", command + " --greatest", 7);  // with violations
    succeeds_only_with_room(long_input, command + " 1 1", 1024);
  }
}

// A network disk may only say that it's full when the file is closed. test/small_caller.sh builds this stand-in.
static void a_failure_on_closing_is_an_error() {
  for (string arguments : {"", "1 1"}) {
    auto outcome = run("3 2  1 2 3\n", "LD_PRELOAD=./failing_close.so ./example " + arguments);
    EXPECT(outcome.status == 1 && outcome.errors == write_error);
  }
}

int main() {
  std::atexit([] { std::fwrite(last_run.data(), 1, last_run.size(), stderr); });
  the_arguments_give_the_goal_and_the_limits();
  each_method_reports_its_calls_and_violation();
  the_librarys_errors_are_passed_on();
  bad_arguments_are_errors();
  only_whole_numbers_are_read();
  nothing_may_follow_the_last_item();
  bad_input_is_an_error_even_if_nothing_fits();
  signs_zeros_and_any_white_space_are_fine();
  sums_up_to_the_stated_limit_are_small_enough();
  a_limit_on_the_longest_piece_keeps_the_sums_small();
  any_input_gets_its_own_answer_or_an_error();
  a_failed_read_is_not_the_end_of_the_input();
  a_full_or_closed_output_is_an_error();
  losing_any_of_any_answer_is_an_error();
  a_failure_on_closing_is_an_error();
  last_run.clear();
}
