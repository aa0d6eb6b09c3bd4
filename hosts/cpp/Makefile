# Builds the C++ programs against the library in dist/c. Run it from the project's top, as
# `make -f hosts/cpp/Makefile`.

# Without STET_HIDES_NOTHING the C types are hidden, and GCC warns about each class that holds one.
CPPFLAGS = -DSTET_HIDES_NOTHING -Idist/c
CFLAGS = -O2
CXXFLAGS = -std=c++20 -O2 -Wall -Wextra
LIBRARY = dist/despeck_rt.o dist/despeck_try.o dist/c/libdespeck.a
PROGRAMS = dist/clean_ppm dist/sample_dive dist/tests dist/dive_tests dist/size_tests

all: $(PROGRAMS)

$(PROGRAMS): dist/%: hosts/cpp/%.cpp $(wildcard hosts/cpp/*.hpp) $(LIBRARY)
	$(CXX) $(CPPFLAGS) $(CXXFLAGS) $< $(LIBRARY) -pthread -o $@

dist/%.o: dist/c/%.c dist/c/despeck.h
	$(CC) $(CPPFLAGS) $(CFLAGS) -c $< -o $@
