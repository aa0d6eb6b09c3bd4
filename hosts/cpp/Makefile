# Builds the C++ programs against the library in dist/c. Run it from the project's top, as
# `make -f hosts/cpp/Makefile`.
CFLAGS = -O2
CXXFLAGS = -std=c++20 -O2 -Wall -Wextra
PROGRAMS = dist/clean_ppm dist/tests

all: $(PROGRAMS)

$(PROGRAMS): dist/%: hosts/cpp/%.cpp $(wildcard hosts/cpp/*.hpp) dist/despeck_try.o dist/c/libdespeck.a
	$(CXX) $(CXXFLAGS) -isystem dist/c $< dist/despeck_try.o dist/c/libdespeck.a -pthread -o $@

dist/despeck_try.o: dist/c/despeck_try.c dist/c/despeck.h
	$(CC) $(CFLAGS) -c $< -o $@
