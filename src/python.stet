// The built-in python: a small program that's handed one whole snippet at a time, and reads it as
// it would a file. It answers each with one marked prompt, which is the continuation prompt if the
// snippet stops short, and has the status 1 after an error.
import ./driver { Driver, stops_short }
import ./prompts
import ./terminal { Reading, Terminal }

pub data Python { token: Text }

pub Python is Driver {
  fn command(self) -> Text { command_for(@token) }

  fn type_snippet(
    edit self,
    terminal: Terminal,
    input: Str,
    expects_errors: Bool,
    edit reading: Reading,
  ) {
    // The snippet is handed over once, and has only finished if python says so.
    claim Terminal.type_text<Python>.calls.size == 1
    claim before Terminal.type_text<Python>(_, _, text, _) { text == framed(input, expects_errors) }
    claim succeeds
      == (Terminal.type_text<Python> returned :ready
        or (expects_errors and Terminal.type_text<Python> returned :failed(_)))

    match terminal.type_text(edit self, framed(input, expects_errors), edit reading) {
      :ready => {}
      :failed(_) => if not expects_errors { fail @error_after(reading.transcript) }
      :continuation => fail stops_short()
    }
  }
}

// Returns what to type for a snippet.
fn framed(input: Str, expects_errors: Bool) -> Text {
  "{if expects_errors { "try" } else { "run" }} {input.size}\n{input}"
}

// Returns the command that starts the console. The snippets have the main module to themselves: the
// program leaves no name there, and uses none.
fn command_for(token: Str) -> Text {
  """
    python3 -c '
    def serve(variables):
        import os, sys

        # Take no module from the working folder, and hide none that is there.
        path, loaded = sys.path[:], set(sys.modules)
        sys.path[:] = filter(None, path)
        import __future__, ast, builtins, code, codeop, signal, warnings
        sys.path[:] = path
        for name in set(sys.modules) - loaded:
            top = name.partition(".")[0]
            if os.path.exists(top + ".py") or os.path.exists(top + "/__init__.py"):
                del sys.modules[name]

        ready = b"{prompts.escaped_prompt(token)}>"
        failed = b"{prompts.escaped_prompt(token, status: "1")}>"
        stops_short = b"{prompts.escaped_prompt(token)}+"
        console, pid, interruptions = code.InteractiveInterpreter(variables), os.getpid(), []
        futures = sum(getattr(__future__, name).compiler_flag for name in __future__.all_feature_names)
        flags = 0

        # After SIGINT, whoever sent it, a statement may clean up, and then the console ends.
        def interrupt(number, frame):
            interruptions.append(number)
            signal.default_int_handler(number, frame)

        def flush(names=("stderr", "stdout", "__stderr__", "__stdout__")):
            for name in names:
                try:
                    sys.__dict__[name].flush()
                except Exception:
                    pass  # As in input(), it may be closed, or not a file.

        def settle():
            flush()
            if interruptions:
                os._exit(130)

        def report(show):
            flush()
            try:
                show()
            except Exception:
                pass  # It is an error even if its message has nowhere to go.
            settle()

        # Values have their own way to the terminal, far from the descriptors that snippets use.
        screen = open(os.dup2(0, 255, False), "w", 1, "utf-8", "backslashreplace")

        def show_value(value):
            try:
                if sys.displayhook is not sys.__displayhook__:
                    show_by_hook(value)
                elif value is not None:
                    text = repr(value)
                    flush(("stdout", "__stdout__"))
                    screen.write(text + "\\n")
                    builtins._ = value
            except BaseException as error:
                trace = error.__traceback__
                while trace and trace.tb_frame.f_globals is globals():
                    trace = trace.tb_next  # A traceback has no frames of this program.
                error.__traceback__ = trace
                raise

        # A hook that a snippet has set, as sympy does, prints the value itself.
        def show_by_hook(value):
            flush(("stdout", "__stdout__"))
            stdout, sys.stdout = sys.__dict__.get("stdout"), screen
            try:
                sys.displayhook(value)
            finally:
                sys.stdout = stdout
                screen.flush()

        # Each expression outside a function or a class is passed to show_value. That has no name
        # there, so the token stands for it until the statement is compiled.
        def compile_showing(statement):
            pending = [statement]
            for node in pending:
                if isinstance(node, ast.Expr):
                    stand_in = ast.copy_location(ast.Constant("{token}"), node)
                    node.value = ast.copy_location(ast.Call(stand_in, [node.value], []), node)
                elif not isinstance(node, (ast.expr, ast.FunctionDef, ast.AsyncFunctionDef, ast.ClassDef)):
                    pending.extend(ast.iter_child_nodes(node))
            compiled = compile(ast.Module([statement], []), "<console>", "exec", flags, True)
            constants = (show_value if each == "{token}" else each for each in compiled.co_consts)
            return compiled.replace(co_consts=tuple(constants))

        def statements_of(source):
            nonlocal flags
            flags |= compile(source, "<console>", "exec", flags, True).co_flags & futures
            limit = sys.getrecursionlimit()
            with warnings.catch_warnings(module=warnings):
                warnings.simplefilter("ignore")  # They have been shown once.
                sys.setrecursionlimit(max(limit, 10000))  # A tree takes more of it than text does.
                try:
                    tree = compile(source, "<console>", "exec", flags | ast.PyCF_ONLY_AST, True)
                    return [compile_showing(each) for each in tree.body]
                finally:
                    sys.setrecursionlimit(limit)

        def could_go_on(source):
            with warnings.catch_warnings(module=warnings):
                warnings.simplefilter("ignore")
                try:
                    return codeop.compile_command(source, "<console>", "exec") is None
                except Exception:
                    return False

        def run(source, expects_errors):
            try:
                statements = statements_of(source + "\\n")
            except Exception:
                if could_go_on(source):
                    return stops_short
                report(lambda: console.showsyntaxerror("<console>"))
                return failed
            for statement in statements:
                try:
                    exec(statement, variables)
                except SystemExit:
                    raise
                except BaseException:
                    report(console.showtraceback)
                    if not expects_errors:
                        return failed
                settle()
            return ready

        sys.ps1, sys.ps2 = "{token}>", "{token}+"  # Libraries look for these.
        signal.signal(signal.SIGINT, interrupt)
        terminal, prompt = open(0, "rb", closefd=False), ready
        try:
            # A process that a snippet has forked ends with the snippet, as it would with a file.
            while os.getpid() == pid:
                settle()
                os.write(0, prompt)  # Standard input is the one stream that is seldom redirected.
                verb, size = terminal.readline().split()
                prompt = run(terminal.read(int(size)).decode(), verb == b"try")
        except KeyboardInterrupt:
            os._exit(130)
        sys.exit(0 if prompt == ready else 1)

    type(serve)(globals().pop("serve").__code__, dict(__builtins__=__builtins__))(globals())'
    """
}
