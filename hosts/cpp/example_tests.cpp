// Runs the built small caller, dist/example, and looks at what it prints and how it exits.
#include <sys/wait.h>
#include <unistd.h>

#include <sstream>
#include <string>

#include "expect.hpp"

using std::string;

struct Outcome {
  int status;
  string output, errors;

  bool operator==(const Outcome &other) const {
    return status == other.status && output == other.output && errors == other.errors;
  }
};

static const Outcome input_error{1, "", "example: expected n, k and then n whole numbers\n"};
static const Outcome nothing_fits{0, "NIE\n", ""};

// For a failure's report, since the same line may check many runs.
static string last_run;

static string read_all(FILE *file) {
  string text;
  for (int c; (c = std::getc(file)) != EOF;) text += static_cast<char>(c);
  std::fclose(file);
  return text;
}

static Outcome run(const string &input, const string &command = "dist/example") {
  FILE *in = std::tmpfile(), *out = std::tmpfile();
  int errors[2];
  EXPECT(in && out && pipe(errors) == 0);
  EXPECT(std::fwrite(input.data(), 1, input.size(), in) == input.size());
  std::rewind(in);

  pid_t child = fork();
  EXPECT(child >= 0);
  if (child == 0) {
    dup2(fileno(in), STDIN_FILENO);
    dup2(fileno(out), STDOUT_FILENO);
    dup2(errors[1], STDERR_FILENO);
    execlp("sh", "sh", "-c", command.c_str(), nullptr);
    _exit(127);
  }

  std::fclose(in);
  close(errors[1]);
  string message = read_all(fdopen(errors[0], "r"));
  int status;
  EXPECT(waitpid(child, &status, 0) == child);
  std::rewind(out);
  Outcome outcome{WIFEXITED(status) ? WEXITSTATUS(status) : -1, read_all(out), message};
  last_run = "`" + command + "` on `" + input + "` exited with " + std::to_string(outcome.status) + ":\n" +
             outcome.output + outcome.errors;
  return outcome;
}

// Whether the run succeeded, and every method gave this total and these bounds.
static bool answers(const Outcome &outcome, const string &total, const string &bounds) {
  std::istringstream lines(outcome.output);
  string line;
  for (string method : {"plain", "divide and conquer", "penalty search"}) {
    do {
      if (!std::getline(lines, line)) return false;
    } while (line.find("  violation at ") == 0);
    if (line.find(method + ": total " + total + ", bounds " + bounds + ", ") != 0) return false;
  }
  return outcome.status == 0 && outcome.errors.empty();
}

static void only_whole_numbers_are_read() {
  for (auto input : {"3 2  1 2 1e9\n", "3 2  1 2 1,000\n", "3 2  1 2 3.9\n", "3 2  1 2 0x10\n", "3 2  1e9 2 1\n",
                     "3 2  10-20 5 7\n", "3 2  1 2-3\n", "3+2  1 2 3\n", "3 2-1 2 3\n"}) {
    EXPECT(run(input) == input_error);
  }
  EXPECT(answers(run("3 2  1 2 1000000000\n"), "1000000000000000009", "0 2 3"));
  EXPECT(answers(run("3 2  10 -20 5\n"), "125", "0 2 3"));
}

static void nothing_may_follow_the_last_item() {
  EXPECT(run("3 2  1 2 3 4 5\n") == input_error);
  EXPECT(run("3 2  1 2 3 end\n") == input_error);
  EXPECT(answers(run("5 2  1 2 3 4 5\n"), "117", "0 3 5"));
}

static void bad_input_is_an_error_even_if_nothing_fits() {
  EXPECT(run("3 2  1 2 3\n", "dist/example 1 1") == nothing_fits);
  EXPECT(run("3 2  1 2 3x\n", "dist/example 1 1") == input_error);
  EXPECT(run("3 2  1 2 3 4\n", "dist/example 1 1") == input_error);
}

static void signs_zeros_and_any_white_space_are_fine() {
  EXPECT(answers(run("3 2\r\n+1\t002 3\r\n\r\n"), "18", "0 2 3"));
  EXPECT(answers(run("3 2 1 2 3"), "18", "0 2 3"));
}

int main() {
  std::atexit([] { std::fwrite(last_run.data(), 1, last_run.size(), stderr); });
  only_whole_numbers_are_read();
  nothing_may_follow_the_last_item();
  bad_input_is_an_error_even_if_nothing_fits();
  signs_zeros_and_any_white_space_are_fine();
  last_run.clear();
}
